import ./cohort { Sales }
import ./company { BadMonth }
import ./model { Model }

test "the check is the plain model's, and accounts for every return of the month" (
  sales: [Sales; 12],
  bad: BadMonth?,
  viewed: Month,
) {
  whole = Company(sales.map(sold => sold), bad)
  found = Check(Books(whole, viewed))
  expect found.rows.map(it => (Int(it.bought), it.expected, it.came)) == model.check(whole, viewed)

  // Until December 2026 there was no forecast a month ago, and so there are no rows to add up.
  if viewed < 5 { return }
  expect found.rows.sum(it => it.came) + found.left_out == Model(whole, viewed).column_total(viewed)
}
