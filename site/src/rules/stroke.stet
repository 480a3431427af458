// Turns the movements of a pen into values for the months that it passes over.
import ./calendar { FutureMonth, first_future_month }
import ./company { future_count }

// Values go from 0 to `top`, in steps of `step`.
pub data Scale { top: Int, step: Int } where 0 < step <= top and top % step == 0

pub data Mark { month: FutureMonth, value: Int }

// The nearest value that the scale allows.
pub fn Scale.snap(self, value: F64) -> Int {
  claim 0 <= result <= @top and result % @step == 0

  (value / F64(@step)).round().to_int_clamped(0, @top / @step) * @step
}

// `across` and `up` go from 0 to 1 over the pad, and beyond that if the pen has left it.
pub fn Scale.mark_at(self, across: F64, up: F64) -> Mark {
  column = (across * F64(future_count)).floor().to_int_clamped(0, future_count - 1)
  Mark { month: first_future_month + column, value: @snap(up * F64(@top)) }
}

// The marks along a straight line, so that a quick stroke leaves no month out.
pub fn Scale.line(self, from: Mark, to: Mark) -> List<Mark> {
  if from.month == to.month { return [to] }

  slope = F64(to.value - from.value) / F64(to.month - from.month)
  var marks = List<Mark>()
  for month in min(from.month, to.month)..=max(from.month, to.month) {
    marks.push(Mark { month, value: @snap(F64(from.value) + slope * F64(month - from.month)) })
  }

  marks
}

// A finger that stays within this many pixels of where it landed is tapping.
const slip = 10.0

pub type Gesture = tap | stroke | scroll

// What a finger is doing, going by how many pixels it has moved since it landed.
pub fn gesture_of(right: F64, down: F64) -> Gesture {
  if right * right + down * down < slip * slip { return :tap }
  if right.abs() > down.abs() { :stroke } else { :scroll }
}
