// A surface over the months of 2027, to draw on with a pointer or the arrow keys. It isn't a stop
// for Tab, and drawing doesn't focus it, so whoever draws it also has to offer a way to.
import browser
import ../rules/calendar { FutureMonth, first_future_month }
import ../rules/stroke { Mark, Scale }
import ./pad_input { Effect, Pen }
import ./plot

const middle_button = 1

// The pad cancels a press so as not to be focused by it. But the middle button can start a scroll,
// so its press is left alone.
pub fn is_focused_by(press: PointerEvent) -> Bool { press.button == middle_button }

// `values` has one entry for each month of 2027, and the keys start a blank one at `start`.
// `on.begin` comes before each drawing, which is a stroke, or the keys pressed until it loses them.
pub view Pad(
  label: Str,
  scale: Scale,
  values: [Int?],
  start: Int = 0,
  unit: Str = "",
  hint: Str = "",
  on.begin,
  on.draw: List<Mark>,
  ...div,
) {
  var pen = Pen.lifted
  var month: FutureMonth = first_future_month
  live value = values[@month - first_future_month]
  live value_text = if @value is some(known) { "{known.with_commas()}{unit}" } else { "blank" }

  fn mark_under(event: PointerEvent) -> Mark {
    scale.mark_at(event.x / event.width, 1.0 - event.y / event.height)
  }

  fn carry_out(effects: [Effect]) {
    for effect in effects {
      match effect {
        :move_cursor(to) => @month = to
        :begin_stroke => on.begin()
        :draw(marks) => on.draw(marks)
      }
    }
  }

  fn press(event: KeyEvent) {
    cursor = Mark { month: @month, value: @value else start }
    effect = pad_input.key_effect(event, cursor, scale) else return
    carry_out([effect])
    event.prevent_default()
  }

  <div ...>
    <svg
      class="pad"
      viewBox="0 0 12 100"
      preserveAspectRatio="none"
      tabindex="-1"
      role="slider"
      aria-label={label}
      aria-description="Left and right choose a month. Up and down change it."
      aria-valuemin="0"
      aria-valuemax={scale.top}
      aria-valuenow={@value else start}
      aria-valuetext="{calendar.name(@month)}: {@value_text}"
      on.mousedown={if not is_focused_by(event) { event.prevent_default() }}
      on.pointerdown={carry_out(@pen.put_down(event, mark_under(event)))}
      on.pointermove={carry_out(@pen.move(event, mark_under(event), scale))}
      on.pointerup={carry_out(@pen.lift(event))}
      on.pointercancel={@pen.let_go(event)}
      // A touch that can't be canceled has landed on a page that's still coasting, to stop it.
      on.touchstart={if browser.event_of(event.handle)?.cancelable == false { @pen = :lifted }}
      // The browser judges a finger's direction for itself, and mustn't scroll with one that's
      // drawing.
      on.touchmove={if @pen is :drawing(_, _) { event.prevent_default() }}
      on.focus={on.begin()}
      on.keydown={press(event)}
    >
      <rect class="cursor" x={@month - first_future_month} width="1" height="100"/>
    </svg>
    <b
      class="readout"
      aria-hidden="true"
      style.left="{plot.middle_of(@month)}%"
      style.bottom="{plot.height_of(F64(@value else start), scale.top)}%"
    >
      {if @value is none { calendar.short_name(@month) } else { @value_text }}
    </b>
    <span class="keys" aria-hidden="true">
      <b>"Use the arrow keys"</b><span>"← → pick a month"</span><span>"↑ ↓ change it"</span>
    </span>
    if not hint.is_empty() { <span class="hint" aria-hidden="true">{hint}</span> }
  </div>
}
