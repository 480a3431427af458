// The story's steps, and which of them the reader has scrolled to.
import browser
import page
import ../rules/calendar { FutureMonth, Month }

pub type Step = past | sales | guess | month(FutureMonth) | verdict | play

const months = List.filled_by(12, i => Step.month(calendar.first_future_month + i))
const steps: List<Step> = [Step.past, Step.sales, Step.guess] + months + [Step.verdict, Step.play]

pub fn Step.id(self) -> HtmlName {
  match self {
    :past => "step-past"
    :sales => "step-sales"
    :guess => "step-guess"
    :month(month) => "step-{month}"
    :verdict => "step-verdict"
    :play => "step-play"
  }
}

// The month whose books are on the stage.
pub fn Step.viewed(self) -> Month {
  match self {
    :past | :sales | :guess => calendar.last_past_month
    :month(month) => month
    :verdict | :play => calendar.last_month
  }
}

pub type Subject = sales | rates

// The chart that a card is about, which is the last to be left out of a short window.
pub table Step.subject(self) -> Subject {
  :sales or :play => :sales
  else            => :rates
}

pub var current = Step.past

// A step takes over when its top passes the line that the style sheet has placed.
fn step_in_view() -> Step {
  line = page.rect("#reading-line")?.y else return :past
  steps.last_where(step => page.rect("#{step.id()}") is some(box) and box.y <= line) else :past
}

pub fn jump_to(step: Step) {
  document.element("#{step.id()}").scroll_into_view(block: :start, behavior: :instant)
  @current = step
}

task follow_scrolling {
  loop {
    await Window.wait_for(["scroll", "resize"])
    @current = step_in_view()
  }
}
