import time

fn date_of(day: Int) -> time.Date {
  opening = time.Date.parse("2026-07-01") else panic("that's a date")
  opening.plus_days(day) else panic("that's in range")
}

test "each month begins and ends where the real calendar's does" {
  month = each(0..return_month_count)
  (first, last) = (date_of(first_day(month)), date_of(last_day(month)))
  expect first.day == 1 and date_of(last_day(month) + 1).day == 1
  expect first.month == (month + 6) % 12 + 1 and last.month == first.month
  expect first.year == year(month)
}

expect closing_date(0) == "July 31, 2026"
expect closing_date(7) == "February 28, 2027"
expect closing_date(last_month) == "December 31, 2027"
expect name_and_year(19) == "February 2028" and days_in(19) == 29
expect name_and_year(return_month_count - 1) == "April 2028"
expect short_name(2) == "Sep"
expect "{date_of(last_trial_day(6))}" == "2027-05-11"
