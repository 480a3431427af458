test "a headline is about right only within a point of the true rate" {
  for (returns, ending) in [
    (130, "too low."), (131, "about right."), (150, "about right."), (151, "too high."),
  ] {
    expect judgment(Rate.of(returns, 1000)).ends_with(ending)
  }
}
