const january = 6

test "14% of a sound month comes back, over that month and the next four" {
  cohort = Cohort(january, 2000, quality.sound)
  expect cohort.returns.size == 280
  months = List.filled_by(calendar.month_count, month => Int(cohort.returned_in(month)))
  expect months.sum() == 280
  expect months[january..=january + 4].all(count => count > 0)
  expect months[january..=january + 4].sum() == 280
}

test "sales are spread evenly over the days of their month" {
  days = List.filled_by(310, sale => sale_day(january, 310, sale))
  day = each(184..215)
  expect days.count(it => it == day) == 10
}

test "a fault's returns are spread evenly over the month's sales" {
  spoiled =
    Cohort(january, 5000, Quality { percent: each(20, 33, 40), fault: each(quality.Fault.all) })
  for first in 0..5000 by 500 {
    count = spoiled.returns.count(it => first <= it.sale < first + 500)
    expect (count * 10 - spoiled.returns.size).abs() <= 10
  }
}

test "January is incomplete until the last night of its last buyer's trial" {
  cohort = Cohort(january, 50, quality.sound)
  may_11 = 314
  expect cohort.is_incomplete(may_11 - 1) and not cohort.is_incomplete(may_11)
}

test "a month with no sales has no returns and no trials to wait for" {
  cohort = Cohort(january, 0, quality.sound)
  expect cohort.returns.is_empty() and not cohort.is_incomplete(calendar.last_day(january))
}

test "a return is known on the day that it happens, and not before" {
  cohort = Cohort(january, 4, quality.sound)
  [only] = cohort.returns else panic("one in four rounds to one return")
  expect cohort.as_of(only.day).returns.size == 1
  expect cohort.as_of(only.day - 1).returns.is_empty()
}
