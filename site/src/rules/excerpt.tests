import ./company { BadMonth, Company, Plan }
import ./model { Model }
import ./cohort

fn chosen_on(plan: Plan, viewed: Month, picked: ReturnMonth?) -> ReturnMonth {
  known = Books(Company(plan), viewed)
  Excerpt(viewed, true).chosen(known, Triangle(known), Arrivals(known), picked)
}

test "the last six months end on the books' date, or with 2026" {
  for (viewed, months) in [(0, (0, 5, 9)), (5, (0, 5, 9)), (6, (1, 6, 10)), (17, (12, 17, 21))] {
    shown = Excerpt(viewed, true)
    expect (shown.first, shown.last_row, shown.last_column()) == months
  }
}

test "a picked month is read from the first column to the last" {
  level: Plan = List.filled(11, 2000) + [50]
  expect chosen_on(level, 17, 11) == 17
  expect chosen_on(level, 17, 12) == 12
  expect chosen_on(level, 17, 21) == 21
}

test "a headline of 0% is still a headline, and comes before a month that has none" {
  // None of September's 50 comes back in September.
  expect chosen_on([0, 0, 0, 0, 0, 0, 0, 0, 50, 0, 0, 0], 15, none) == 14
  expect chosen_on(List.filled(12, 0), 15, none) == 15
}

test "of two equal headlines, the earlier is read" {
  expect chosen_on([0, 0, 0, 0, 0, 0, 50, 0, 0, 0, 0, 50], 17, none) == 12
}

test "the older months' returns, and both totals, are the plain model's" (
  sales: [cohort.Sales; 12],
  bad: BadMonth?,
  viewed: Month,
) {
  whole = Company(sales.map(sold => sold), bad)
  (shown, counted) = (Excerpt(viewed, true), Triangle(Books(whole, viewed)))
  known = Model(whole, viewed)
  expect shown.earlier(counted) == known.recent().map(month => known.from_older(month))
  total = known.recent().sum(month => known.column_total(month))
  expect shown.totals(counted) == Totals { by_row: total, by_column: total }
}
