// What the reader has drawn, and the company that follows from it.
import ./rules/calendar { first_future_month }
import ./rules/cohort { max_sales }
import ./rules/company { Company, Plan }
import ./rules/measures { Measure }
import ./rules/shapes { Shape }
import ./rules/stroke { Mark, Scale }

pub const sales_scale = Scale { top: max_sales, step: 50 }

pub var plan: Plan = Shape.cool_off.plan()

// The last plan that was drawn by hand, which is kept so that trying a shape doesn't lose it.
pub var own_plan: Plan? = none

// Every one of this company's mattresses is sound.
pub live company = Company(@plan)
pub live headlines = Measure.headline.readings(@company)

pub fn draw_sales(marks: [Mark]) {
  for mark in marks { @plan[mark.month - first_future_month] = mark.value }
  @own_plan = @plan
}

pub fn use_plan(plan: Plan) { @plan = plan }
