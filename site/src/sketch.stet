// What the reader has drawn, and the company that follows from it.
import router
import widgets/toasts
import ./rules/calendar { first_future_month }
import ./rules/cohort { max_sales }
import ./rules/company { Company, Plan }
import ./rules/guess { Guess }
import ./rules/link
import ./rules/measures { Measure }
import ./rules/shapes { Shape }
import ./rules/stroke { Mark, Scale }

pub const sales_scale = Scale { top: max_sales, step: link.sales_step }
pub const guess_scale = Scale { top: 30, step: 1 }

pub var plan: Plan = Shape.cool_off.plan()

// The last plan that was drawn by hand, which is kept so that trying a shape doesn't lose it.
pub var own_plan: Plan? = none

pub var prediction: Guess = guess.blank

// Every one of this company's mattresses is sound.
pub live company = Company(@plan)
pub live headlines = Measure.headline.readings(@company)

pub live link_text = link.write(@plan)

// The address follows the sales, so that they survive a reload and can be shared.
task keep_in_address {
  if router.query("sales") is some(text) { open_link(text) }
  loop {
    written = @link_text
    await until @link_text != written

    // Browsers limit how often an address may change, and a stroke changes the sales many times.
    await sleep(400ms)
    router.replace("?sales={@link_text}")
  }
}

fn open_link(text: Str) {
  linked = link.read(text) else {
    toasts.show(
      "That link's sales couldn't be read, so here are some to start from.",
      kind: :warning,
    )
    return
  }

  @plan = linked
  if not Shape.all.any(shape => shape.plan() == linked) { @own_plan = linked }
}

pub fn draw_sales(marks: [Mark]) {
  for mark in marks { @plan[mark.month - first_future_month] = mark.value }
  @own_plan = @plan
}

pub fn use_plan(plan: Plan) { @plan = plan }

pub fn draw_prediction(marks: [Mark]) {
  for mark in marks { @prediction[mark.month - first_future_month] = mark.value }
}

pub fn predict(prediction: Guess) { @prediction = prediction }
