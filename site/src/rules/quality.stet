// How good a month's mattresses are: how many come back, and on which nights of the trial.
import ./calendar { Night, trial_nights }

// This many buyers in a hundred send a sound mattress back, whichever month they bought it in.
pub const usual_percent = 14

pub const mildest_percent = 20
pub const worst_percent = 40

pub type Percent = Int where usual_percent <= it <= worst_percent

// Buyers feel hard foam at once, but springs take two months to sag.
pub type Fault = hard_foam | weak_springs

// The fault only accounts for the returns that are beyond the usual ones.
pub data Quality { percent: Percent, fault: Fault }

pub const sound = Quality { percent: usual_percent, fault: :hard_foam }

// How likely a return is on each night, out of 500. There's a wave of people who dislike the
// mattress at once, then a lull, and then a rush as the trial runs out.
table usual_weight(night: Night) -> Int {
  1..=5   => 2
  6..=20  => 6
  21..=30 => 4
  31..=70 => 3
  71..=80 => 5
  81..=90 => 7
  else    => 12
}

// No spring sags before this night.
const first_sagging_night = 61

// The same for a fault's own returns, from the first night on which there are any.
fn Fault.weight(self, night: Night) -> Int {
  match self {
    :hard_foam => usual_weight(night)
    :weak_springs => if night <= 80 { 10 } else { 15 }
  }
}

// The running totals of the weights from `first_night` on, from which a night can be picked.
pub type Timing { pub readonly first_night: Night, totals: List<Int> }
  claim @totals.size == trial_nights - @first_night + 1

// When the mattresses that have this fault come back.
pub fn Fault.timing(self) -> Timing {
  claim if self == :weak_springs { result.first_night > 60 }

  first_night: Night = if self == :weak_springs { first_sagging_night } else { 1 }
  var totals = List<Int>(), total = 0
  for night in first_night..=trial_nights {
    total += @weight(night)
    totals.push(total)
  }

  Timing { first_night, totals }
}

// Those who dislike a sound mattress take as long to decide as those who get hard foam.
pub fn usual_timing() -> Timing { Fault.hard_foam.timing() }

const golden_ratio = 0.618_033_988_749_895

// The night of a month's nth return. Steps of the golden ratio cover the weights evenly, so the
// page has no luck in it, and whatever a rate does is caused by the reader's sketch.
pub fn Timing.night_of(self, nth: Int) -> Night {
  claim result >= @first_night

  share = (F64(nth + 1) * golden_ratio).floor_mod(1.0)
  last = @totals.size - 1
  point = share * F64(@totals[last])

  // The last night takes whatever the others leave, so no rounding can go past the trial's end.
  @first_night + @totals[..last].partition_point(total => F64(total) <= point)
}
