// What the reader has drawn, and the company that follows from it.
import router
import storage
import widgets/toasts
import ./rules/calendar { first_future_month }
import ./rules/chart_top
import ./rules/cohort { max_sales }
import ./rules/company { Company, Plan }
import ./rules/guess { Guess, Prediction }
import ./rules/link
import ./rules/measures { Measure }
import ./rules/shapes { Shape }
import ./rules/stroke { Mark, Scale }

pub const sales_scale = Scale { top: max_sales, step: link.sales_step }
pub const guess_scale = Scale { top: chart_top.lowest, step: 1 }

// The sales are kept in the address alone, so they survive a reload and can be shared, and Back
// undoes a change to them.
live linked = router.query("sales")
pub live plan: Plan = link.read(@linked else "") else Shape.cool_off.plan()

// The last plan that was drawn by hand, which is kept so that trying a shape doesn't lose it.
live saved_sketch = storage.slot<Plan?>("sketch", none, area: :session)
pub live own_plan = @saved_sketch.value

// Like the sketch, this lasts as long as the tab does, and isn't part of a link.
live saved_prediction =
  storage.slot("prediction", guess.no_prediction, from_text: Prediction.read, area: :session)

pub live prediction = @saved_prediction.value
pub live is_prediction_stale = @prediction.is_stale(@plan)

// Every one of this company's mattresses is sound.
pub live company = Company(@plan)
pub live headlines = Measure.headline.readings(@company)

pub live link_text = link.write(@plan)

task follow_address {
  restart on @linked

  if @linked is some(text) and link.read(text) is none {
    toasts.show(
      "That link's sales couldn't be read, so here are some to start from.",
      kind: :warning,
    )
  }

  if not Shape.all.any(shape => shape.plan() == @plan) { @saved_sketch.set(@plan) }
}

// Changes that have the same name, such as those of one stroke, are undone together.
fn change_plan(changed: Plan, name: Str = "") {
  if changed != @plan { router.step("?sales={link.write(changed)}", name: name) }
}

pub fn draw_sales(marks: [Mark]) {
  var drawn = @plan
  for mark in marks { drawn[mark.month - first_future_month] = mark.value }
  change_plan(drawn, name: "stroke")
}

pub fn use_plan(plan: Plan) { change_plan(plan) }

pub fn draw_prediction(marks: [Mark]) {
  var drawn = @prediction.guess
  for mark in marks { drawn[mark.month - first_future_month] = mark.value }
  predict(drawn)
}

pub fn predict(drawn: Guess) { @saved_prediction.set(Prediction(drawn, @plan)) }
