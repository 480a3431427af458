// How good a month's mattresses are: how many come back, and on which nights of the trial.
import ./calendar { Night, trial_nights }

// This many buyers in a hundred send a sound mattress back, whichever month they bought it in.
pub const usual_percent = 14

pub const mildest_percent = 20
pub const worst_percent = 40

pub type Percent = Int where usual_percent <= it <= worst_percent

// Buyers feel hard foam at once, but springs take two months to sag.
pub type Fault = hard_foam | weak_springs

// The fault only accounts for the returns that are beyond the usual ones.
pub data Quality { percent: Percent, fault: Fault }

pub const sound = Quality { percent: usual_percent, fault: :hard_foam }

// How likely a return is on each night, out of 500. There's a wave of people who dislike the
// mattress at once, then a lull, and then a rush as the trial runs out.
table usual_weight(night: Night) -> Int {
  1..=5   => 2
  6..=20  => 6
  21..=30 => 4
  31..=70 => 3
  71..=80 => 5
  81..=90 => 7
  else    => 12
}

// These add up to 500 too.
table sagging_weight(night: Night) -> Int {
  1..=60  => 0
  61..=80 => 10
  else    => 15
}

fn Quality.weight(self, night: Night) -> Int {
  faulty = match @fault {
    :hard_foam => usual_weight(night)
    :weak_springs => sagging_weight(night)
  }

  usual_percent * usual_weight(night) + (@percent - usual_percent) * faulty
}

// The running totals of the nights' weights, from which a night can be picked.
pub type Timing { totals: List<Int> }
  claim @totals.size == trial_nights

pub fn Quality.timing(self) -> Timing {
  var totals = List<Int>(), total = 0
  for night in 1..=trial_nights {
    total += @weight(night)
    totals.push(total)
  }

  Timing { totals }
}

const golden_ratio = 0.618_033_988_749_895

// The night of a month's nth return. Steps of the golden ratio cover the weights evenly, so the
// page has no luck in it, and whatever a rate does is caused by the reader's sketch.
pub fn Timing.night_of(self, nth: Int) -> Night {
  share = (F64(nth + 1) * golden_ratio).floor_mod(1.0)
  point = share * F64(@totals[trial_nights - 1])

  // The last night takes whatever the others leave, so no rounding can go past the trial's end.
  1 + @totals[..trial_nights - 1].partition_point(total => F64(total) <= point)
}
