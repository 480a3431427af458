// A surface over the months of 2027, to draw on with a pointer or the arrow keys. It isn't a stop
// for Tab, and drawing doesn't focus it, so whoever draws it also has to offer a way to.
import browser
import ../rules/calendar { FutureMonth, first_future_month, last_month }
import ../rules/stroke { Mark, Scale }
import ./plot

// A press of this button can start a scroll, so the pad can't cancel it, and is focused by it.
pub const middle_button = 1

// Only the pointer that began a stroke can go on with it. A finger or a stylus may be there to
// scroll, so until that's known it draws nothing, and has the place in the window where it
// `landed`.
data Pen { pointer: Int, at: Mark, landed: (F64, F64)? = none }

// `values` has one entry for each month of 2027, and the keys start a blank one at `start`.
// `on.begin` comes before each drawing, which is a stroke, or the keys pressed until it loses them.
pub view Pad(
  label: Str,
  scale: Scale,
  values: [Int?],
  start: Int = 0,
  unit: Str = "",
  hint: Str = "",
  on.begin,
  on.draw: List<Mark>,
  ...div,
) {
  var pen: Pen? = none
  var month: FutureMonth = first_future_month
  live value = values[@month - first_future_month]
  live value_text = if @value is some(known) { "{known.with_commas()}{unit}" } else { "blank" }

  fn mark_under(event: PointerEvent) -> Mark {
    scale.mark_at(event.x / event.width, 1.0 - event.y / event.height)
  }

  fn begin_stroke(pointer: Int, mark: Mark) {
    @pen = Pen { pointer, at: mark }
    on.begin()
    on.draw([mark])
  }

  fn put_down(event: PointerEvent) {
    if event.button != 0 { return }
    mark = mark_under(event)
    @month = mark.month
    if event.touch or event.pen {
      @pen = Pen { pointer: event.id, at: mark, landed: (event.client_x, event.client_y) }
    } else {
      begin_stroke(event.id, mark)
    }
  }

  fn move(event: PointerEvent) {
    mark = mark_under(event)
    if @pen is some(held) {
      if held.pointer != event.id { return }
      if held.landed is some((x, y)) {
        match stroke.gesture_of(event.client_x - x, event.client_y - y) {
          :tap => return
          :stroke => begin_stroke(event.id, held.at)
          :scroll => return let_go(event)
        }
      }

      if held.at == mark { return }
      on.draw(scale.line(held.at, mark))
      @pen = Pen { pointer: event.id, at: mark }
    }

    @month = mark.month
  }

  fn lift(event: PointerEvent) {
    if @pen is some(held) and held.pointer == event.id and held.landed is not none {
      begin_stroke(event.id, held.at)
    }

    let_go(event)
  }

  fn let_go(event: PointerEvent) {
    if @pen?.pointer == event.id { @pen = none }
  }

  fn nudge(steps: Int) {
    moved = (@value else start) + steps * scale.step
    on.draw([Mark { month: @month, value: moved.clamp(0, scale.top) }])
  }

  fn press(event: KeyEvent) {
    if event.alt or event.ctrl or event.meta { return }
    match event.key {
      "ArrowLeft" => @month = max(@month - 1, first_future_month)
      "ArrowRight" => @month = min(@month + 1, last_month)
      "ArrowUp" => nudge(1)
      "ArrowDown" => nudge(-1)
      "PageUp" => nudge(10)
      "PageDown" => nudge(-10)
      else => return
    }

    event.prevent_default()
  }

  <div ...>
    <svg
      class="pad"
      viewBox="0 0 12 100"
      preserveAspectRatio="none"
      tabindex="-1"
      role="slider"
      aria-label={label}
      aria-description="Left and right choose a month. Up and down change it."
      aria-valuemin="0"
      aria-valuemax={scale.top}
      aria-valuenow={@value else start}
      aria-valuetext="{calendar.name(@month)}: {@value_text}"
      on.mousedown={if event.button != middle_button { event.prevent_default() }}
      on.pointerdown={put_down(event)}
      on.pointermove={move(event)}
      on.pointerup={lift(event)}
      on.pointercancel={let_go(event)}
      // A touch that can't be canceled has landed on a page that's still coasting, to stop it.
      on.touchstart={if browser.event_of(event.handle)?.cancelable == false { @pen = none }}
      // The browser judges a finger's direction for itself, and mustn't scroll with one that's
      // drawing.
      on.touchmove={if @pen is some(held) and held.landed is none { event.prevent_default() }}
      on.focus={on.begin()}
      on.keydown={press(event)}
    >
      <rect class="cursor" x={@month - first_future_month} width="1" height="100"/>
    </svg>
    <b
      class="readout"
      aria-hidden="true"
      style.left="{plot.middle_of(@month)}%"
      style.bottom="{plot.height_of(F64(@value else start), scale.top)}%"
    >
      {if @value is none { calendar.short_name(@month) } else { @value_text }}
    </b>
    <span class="keys" aria-hidden="true">
      <b>"Use the arrow keys"</b><span>"← → pick a month"</span><span>"↑ ↓ change it"</span>
    </span>
    if not hint.is_empty() { <span class="hint" aria-hidden="true">{hint}</span> }
  </div>
}
