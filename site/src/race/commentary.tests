import ../rules/rate { Rate }

// A measure that rings from one month on, and never would have without the bad month.
fn ringing_from(measure: Measure, first: Int) -> Trace {
  actual = List.filled_by(18, month => Rate.of(if month < first { 18 } else { 19 }, 100))
  Trace { measure, actual, without: List.filled(18, Rate.of(18, 100)) }
}

fn result_of(firsts: [Int], viewed: Month) -> Text {
  winners(Measure.all.map(measure => ringing_from(measure, firsts[Int(measure)])), 8, viewed)
}

expect result_of([12, 12, 12], 11) == "Nobody has noticed yet."
expect result_of([12, 12, 12], 12) == "All three noticed together."
expect result_of([13, 12, 12], 17) == "Finished trials and the forecast noticed together."
expect result_of([11, 12, 12], 17) == "The headline noticed first."
expect outcome(ringing_from(:forecast, 9), 8, 9) == "Noticed in April, 1 month later"
