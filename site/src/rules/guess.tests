test "misses above and below don't cancel, and months with no guess or no rate are left out" {
  var guess = blank, headlines: Readings = List.filled(18, Rate.of(125, 1000))
  (guess[0], guess[1], guess[2]) = (some(10), some(20), some(30))
  headlines[8] = none
  worst = Miss { month: 7, guessed: 20, actual: Rate { returns: 125, sales: 1000 } }
  expect score(guess, headlines) == Score { months: 2, average_tenths: 50, worst }
}

expect score(blank, List.filled(18, Rate.of(1, 10))) is none
