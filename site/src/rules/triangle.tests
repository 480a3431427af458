import time
import ./company { BadMonth, Company }

// This finds a day's month by the real calendar, and not by the page's table.
fn real_month(day: Int) -> Int {
  date = time.Date.parse("2026-07-01")?.plus_days(day) else panic("that's in range")
  (date.year - 2026) * 12 + date.month - 7
}

test "the triangle matches a tally of the returns, one at a time" (
  sales: [cohort.Sales; 12],
  bad: BadMonth?,
  viewed: Month,
) {
  whole = Company(sales.map(sold => sold), bad)
  var tally = List.filled(viewed + 1, List.filled(viewed + 1, 0))
  for buyers in whole.cohorts {
    for it in buyers.returns {
      returned = real_month(it.day)
      if returned <= viewed { tally[real_month(it.day - it.night)][returned] += 1 }
    }
  }

  known = Books(whole, viewed)
  triangle = Triangle(known)
  expect triangle.cells == tally
  expect triangle.by_return_month == List.filled_by(viewed + 1, month => known.returned_in(month))
}
