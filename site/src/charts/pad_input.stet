// What a pointer and the keys do to a pad. Each event gives effects, which pad.stet carries out.
import ../rules/calendar { FutureMonth, first_future_month, last_month }
import ../rules/stroke { Mark, Scale }

pub type Effect = move_cursor(FutureMonth) | begin_stroke | draw(List<Mark>)

// The pointer that last came down on the pad. No other can go on with its stroke.
pub type Pen =
  | lifted
  // A finger or a stylus may be there to scroll, so it draws nothing until it moves or lifts. `x`
  // and `y` are where it landed in the window.
  | undecided(pointer: Int, at: Mark, x: F64, y: F64)
  | drawing(pointer: Int, at: Mark)

// Here and below, `mark` is the one under the pointer.
pub fn Pen.put_down(edit self, event: PointerEvent, mark: Mark) -> List<Effect> {
  if event.button != 0 { return [] }
  if event.touch or event.pen {
    self = :undecided(event.id, mark, event.client_x, event.client_y)
    return [:move_cursor(mark.month)]
  }

  [Effect.move_cursor(mark.month)] + @begin_stroke(event.id, mark)
}

pub fn Pen.move(edit self, event: PointerEvent, mark: Mark, scale: Scale) -> List<Effect> {
  match self {
    :lifted => [:move_cursor(mark.month)]
    :undecided(pointer, at, x, y) if pointer == event.id => {
      match stroke.gesture_of(event.client_x - x, event.client_y - y) {
        :tap => []
        :stroke => @begin_stroke(pointer, at) + @extend_stroke(pointer, at, mark, scale)
        :scroll => {
          self = :lifted
          []
        }
      }
    }
    :drawing(pointer, at) if pointer == event.id => @extend_stroke(pointer, at, mark, scale)
    else => []
  }
}

pub fn Pen.lift(edit self, event: PointerEvent) -> List<Effect> {
  tap: List<Effect> = match self {
    :undecided(pointer, at, _, _) if pointer == event.id => @begin_stroke(pointer, at)
    else => []
  }

  @let_go(event)
  tap
}

pub fn Pen.let_go(edit self, event: PointerEvent) {
  if self is :undecided(pointer, _, _, _) | :drawing(pointer, _) and pointer == event.id {
    self = :lifted
  }
}

fn Pen.begin_stroke(edit self, pointer: Int, at: Mark) -> List<Effect> {
  self = :drawing(pointer, at)
  [:begin_stroke, :draw([at])]
}

fn Pen.extend_stroke(edit self, pointer: Int, from: Mark, to: Mark, scale: Scale) -> List<Effect> {
  if from == to { return [] }
  self = :drawing(pointer, to)
  [:draw(scale.line(from, to)), :move_cursor(to.month)]
}

// `cursor` is the month that the keys are on, with its value. This is none for a key that the pad
// leaves to the browser.
pub fn key_effect(event: KeyEvent, cursor: Mark, scale: Scale) -> Effect? {
  if event.alt or event.ctrl or event.meta { return none }
  match event.key {
    "ArrowLeft" => :move_cursor(max(cursor.month - 1, first_future_month))
    "ArrowRight" => :move_cursor(min(cursor.month + 1, last_month))
    "ArrowUp" => nudge(cursor, 1, scale)
    "ArrowDown" => nudge(cursor, -1, scale)
    "PageUp" => nudge(cursor, 10, scale)
    "PageDown" => nudge(cursor, -10, scale)
    else => none
  }
}

fn nudge(cursor: Mark, steps: Int, scale: Scale) -> Effect {
  :draw([Mark { ..cursor, value: (cursor.value + steps * scale.step).clamp(0, scale.top) }])
}
