// What the reader has drawn, and the company that follows from it.
import ./rules/calendar { first_future_month }
import ./rules/cohort { max_sales }
import ./rules/company { Company, Plan }
import ./rules/guess { Guess }
import ./rules/measures { Measure }
import ./rules/shapes { Shape }
import ./rules/stroke { Mark, Scale }

pub const sales_scale = Scale { top: max_sales, step: 50 }
pub const guess_scale = Scale { top: 30, step: 1 }

pub var plan: Plan = Shape.cool_off.plan()

// The last plan that was drawn by hand, which is kept so that trying a shape doesn't lose it.
pub var own_plan: Plan? = none

pub var prediction: Guess = guess.blank

// Every one of this company's mattresses is sound.
pub live company = Company(@plan)
pub live headlines = Measure.headline.readings(@company)

pub fn draw_sales(marks: [Mark]) {
  for mark in marks { @plan[mark.month - first_future_month] = mark.value }
  @own_plan = @plan
}

pub fn use_plan(plan: Plan) { @plan = plan }

pub fn draw_prediction(marks: [Mark]) {
  for mark in marks { @prediction[mark.month - first_future_month] = mark.value }
}

pub fn predict(prediction: Guess) { @prediction = prediction }
