import ./cohort { Cohort }

fn thousand_nights(timing: Timing) -> List<Int> {
  List.filled_by(1000, nth => Int(timing.night_of(nth)))
}

test "both sets of weights add up to 500" {
  expect Fault.all.map(fault => fault.timing().totals.last()) == [some(500), some(500)]
}

test "a fifth of sound returns come in the first 20 nights, and 24% in the last ten" {
  nights = thousand_nights(usual_timing())
  expect (nights.count(night => night <= 20) - 200).abs() <= 2
  expect (nights.count(night => night > 90) - 240).abs() <= 2
  expect nights.min() == 1 and nights.max() == 100
}

// At 28%, these sales have a thousand returns, and half of them are the usual ones.
fn nights_with(fault: Fault) -> List<Int> {
  Cohort(6, 3572, Quality { percent: 28, fault }).returns.map(it => Int(it.night))
}

test "hard foam keeps the usual timing, and weak springs add nothing for sixty nights" {
  expect nights_with(:hard_foam) == thousand_nights(usual_timing())

  // Of the usual returns, 46% come by night 60.
  expect (nights_with(:weak_springs).count(night => night <= 60) - 230).abs() <= 2
}

test "springs sag from night 61, and 60% of them in the last twenty nights" {
  nights = thousand_nights(Fault.weak_springs.timing())
  expect nights.min() == 61 and nights.max() == 100
  expect (nights.count(night => night > 80) - 600).abs() <= 2
}
