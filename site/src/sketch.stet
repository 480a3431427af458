// What the reader has drawn, and the company that follows from it.
import router
import storage
import widgets/toasts
import ./rules/calendar { first_future_month }
import ./rules/chart_top
import ./rules/cohort { max_sales }
import ./rules/company { Company, Plan }
import ./rules/guess { Guess, Prediction }
import ./rules/link
import ./rules/measures { Measure }
import ./rules/shapes { Shape }
import ./rules/stroke { Mark, Scale }

pub const sales_scale = Scale { top: max_sales, step: link.sales_step }
pub const guess_scale = Scale { top: chart_top.lowest, step: 1 }

// The sales are kept in the address alone, so they survive a reload and can be shared, and Back
// undoes a change to them.
live linked = router.query("sales")
pub live plan: Plan = link.read(@linked else "") else Shape.cool_off.plan()

// The last plan that was drawn by hand, which is kept so that trying a shape doesn't lose it.
live saved_sketch = storage.slot<Plan?>("sketch", none, area: :session)
pub live own_plan = @saved_sketch.value

// Like the sketch, this lasts as long as the tab does, and isn't part of a link.
live saved_prediction =
  storage.slot("prediction", guess.no_prediction, from_text: Prediction.read, area: :session)

pub live prediction = @saved_prediction.value
pub live is_prediction_stale = @prediction.is_stale(@plan)

// Every one of this company's mattresses is sound.
pub live company = Company(@plan)
pub live headlines = Measure.headline.readings(@company)

pub live link_text = link.write(@plan)

task follow_address {
  restart on @linked

  if @linked is some(text) and link.read(text) is none {
    toasts.show(
      "That link's sales couldn't be read, so here are some to start from.",
      kind: :warning,
    )
  }

  if not Shape.all.any(shape => shape.plan() == @plan) { @saved_sketch.set(@plan) }
}

// Back undoes one drawing, so its first change is a step and the others replace that step. The
// router's named steps won't do, since they end whenever a pointer is pressed anywhere.
var has_drawing_stepped = false

pub fn begin_drawing() { @has_drawing_stepped = false }

fn change_plan(changed: Plan) {
  if changed == @plan { return }
  address: Href = "?sales={link.write(changed)}"
  is_continued = @has_drawing_stepped and router.arrival != :back_forward
  if is_continued { router.replace(address) } else { router.step(address) }
  @has_drawing_stepped = true
}

pub fn draw_sales(marks: [Mark]) {
  var drawn = @plan
  for mark in marks { drawn[mark.month - first_future_month] = mark.value }
  change_plan(drawn)
}

// A shape is a drawing by itself, even if it's chosen in the middle of a stroke.
pub fn use_plan(plan: Plan) {
  begin_drawing()
  change_plan(plan)
  begin_drawing()
}

pub fn draw_prediction(marks: [Mark]) {
  var drawn = @prediction.guess
  for mark in marks { drawn[mark.month - first_future_month] = mark.value }
  predict(drawn)
}

pub fn predict(drawn: Guess) { @saved_prediction.set(Prediction(drawn, @plan)) }
