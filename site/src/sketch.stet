// What the reader has drawn, and the company that follows from it.
import router
import storage
import widgets/toasts
import ./rules/calendar { first_future_month }
import ./rules/chart_top
import ./rules/cohort { max_sales }
import ./rules/company { Company, Plan }
import ./rules/guess { Guess, Prediction }
import ./rules/link
import ./rules/measures { Measure }
import ./rules/shapes { Shape }
import ./rules/stroke { Mark, Scale }

pub const sales_scale = Scale { top: max_sales, step: link.sales_step }
pub const guess_scale = Scale { top: chart_top.lowest, step: 1 }

// The sales are kept in the address alone, so they survive a reload and can be shared, and Back
// undoes a change to them.
live linked = router.query("sales")
pub live plan: Plan = link.read(@linked else "") else Shape.cool_off.plan()

// The last plan that was drawn by hand, which is kept so that trying a shape doesn't lose it.
live saved_sketch = storage.slot<Plan?>("sketch", none, area: :session)
pub live own_plan = @saved_sketch.value

// Like the sketch, this lasts as long as the tab does, and isn't part of a link.
live saved_prediction =
  storage.slot("prediction", guess.no_prediction, from_text: Prediction.read, area: :session)

pub live prediction = @saved_prediction.value
pub live is_prediction_stale = @prediction.is_stale(@plan)

// Every one of this company's mattresses is sound.
pub live company = Company(@plan)
pub live headlines = Measure.headline.readings(@company)

pub live link_text = link.write(@plan)

task follow_address {
  restart on @linked

  if @linked is some(text) and link.read(text) is none {
    toasts.show(
      "That link's sales couldn't be read, so here are some to start from.",
      kind: :warning,
    )
  }

  if not Shape.all.any(shape => shape.plan() == @plan) { @saved_sketch.set(@plan) }
}

// Back undoes one drawing. So its first change opens a step in the history, and its other changes
// replace that step until it's closed. The router's named steps won't do, since they end whenever a
// pointer is pressed anywhere.
var is_undo_step_open = false

// Whatever is drawn next will be undone by itself.
pub fn close_undo_step() { @is_undo_step_open = false }

fn address_of(sales: Plan) -> Href { "?sales={link.write(sales)}" }

pub fn draw_sales(marks: [Mark]) {
  var drawn = @plan
  for mark in marks { drawn[mark.month - first_future_month] = mark.value }
  if drawn == @plan { return }

  // After Back or Forward, a change is a new drawing.
  if @is_undo_step_open and router.arrival != :back_forward {
    router.replace(address_of(drawn))
  } else {
    router.step(address_of(drawn))
    @is_undo_step_open = true
  }
}

// A whole plan is a step by itself, even if it's chosen in the middle of a stroke.
pub fn use_plan(chosen: Plan) {
  close_undo_step()
  if chosen != @plan { router.step(address_of(chosen)) }
}

pub fn draw_prediction(marks: [Mark]) {
  var drawn = @prediction.guess
  for mark in marks { drawn[mark.month - first_future_month] = mark.value }
  predict(drawn)
}

pub fn predict(drawn: Guess) { @saved_prediction.set(Prediction(drawn, @plan)) }
