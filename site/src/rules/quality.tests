fn thousand_nights(quality: Quality) -> List<Int> {
  timing = quality.timing()
  List.filled_by(1000, nth => Int(timing.night_of(nth)))
}

test "both sets of weights add up to 500, so that a fault adds just its own share" {
  nights = List.filled_by(trial_nights, i => Night(i + 1))
  expect nights.sum(usual_weight) == 500 and nights.sum(sagging_weight) == 500
}

test "a fifth of sound returns come in the first 20 nights, and 24% in the last ten" {
  nights = thousand_nights(sound)
  expect (nights.count(night => night <= 20) - 200).abs() <= 2
  expect (nights.count(night => night > 90) - 240).abs() <= 2
  expect nights.min() == 1 and nights.max() == 100
}

test "hard foam keeps the usual timing, and weak springs add nothing for sixty nights" {
  expect thousand_nights(Quality { percent: 28, fault: :hard_foam }) == thousand_nights(sound)

  // Half of these returns are the usual ones, and 46% of those come by night 60.
  sagging = thousand_nights(Quality { percent: 28, fault: :weak_springs })
  expect (sagging.count(night => night <= 60) - 230).abs() <= 2
}
