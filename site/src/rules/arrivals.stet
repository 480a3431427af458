// When the returns still to come are expected, which fills in the rest of the triangle.
import ./books { Books }
import ./calendar { Month, ReturnMonth, return_month_count, trial_nights }
import ./cohort
import ./company { Company }
import ./forecast { Experience, Forecast }
import ./triangle

// One incomplete month's forecast, with a count for every return month.
pub type Schedule {
  pub readonly forecast: Forecast,
  pub readonly made_in: Month,
  pub readonly counts: List<Int>,
}
  claim @counts.size == return_month_count
  // The counts are never negative, and add up exactly to "Still to come".
  claim every count in @counts { 0 <= count <= @forecast.to_come }
  claim @counts.sum() == @forecast.to_come
  // Nothing is expected in a month that's over, or after the last trial has ended.
  claim every month, count in @counts {
    count == 0 or @made_in < month <= calendar.last_trial_month(@forecast.month)
  }

// This is none where the row has no forecast cell, which isn't the same as a forecast of 0.
pub fn Schedule.cell(self, month: ReturnMonth) -> Int? {
  claim (result else 0) == @counts[month]
  claim (result is not none)
    == (month > @made_in and calendar.first_day(month) <= calendar.last_day(@forecast.month) + 100)

  if @made_in < month <= calendar.last_trial_month(@forecast.month) { @counts[month] } else { none }
}

// The counts for trials that began on so many days in a row, added up.
spec fn usual_over(experience: Experience, days: Int, fewest_nights: Int) -> Int {
  require days >= 0 and fewest_nights >= 0
  claim 0 <= result <= days * calendar.month_count * cohort.max_sales

  if days == 0 { return 0 }
  usual_over(experience, days - 1, fewest_nights)
    + experience.back_by_night[min(fewest_nights + days - 1, trial_nights)]
}

// How many nights a month's last buyer has had by the end of `month`.
fn nights_by(bought: Month, month: ReturnMonth) -> Int {
  calendar.last_day(month) - calendar.last_day(bought)
}

// "Usual by now" at a month's end. It's left undivided, so that a share of it is exact.
fn usual_by(experience: Experience, bought: Month, month: ReturnMonth) -> Int {
  require month >= bought
  claim result == usual_over(experience, calendar.days_in(bought), nights_by(bought, month))

  fewest_nights = nights_by(bought, month)
  var total = 0
  for day in 0..calendar.days_in(bought) {
    invariant total == usual_over(experience, day, fewest_nights)

    total += experience.back_by_night[min(fewest_nights + day, trial_nights)]
  }

  total
}

// "Usual by now" never falls, which is why no cell is negative.
proof fn usual_rises(
  experience: Experience,
  bought: Month,
  earlier: ReturnMonth,
  later: ReturnMonth,
) {
  require bought <= earlier <= later
  claim usual_by(experience, bought, earlier) <= usual_by(experience, bought, later)
}

// So many parts of `to_come`, to the nearest mattress, with halves rounded up.
fn share_of(to_come: Int, parts: Int, whole: Int) -> Int {
  require to_come >= 0 and 0 <= parts <= whole
  claim if whole > 0 { -whole < 2 * (result * whole - to_come * parts) <= whole }

  // A whole of 0 means that no returns usually remain, so whatever is to come is already due.
  if parts == whole { to_come } else { (2 * to_come * parts + whole) / (2 * whole) }
}

// How many of a forecast's returns are due by the end of `month`.
fn due_by(experience: Experience, forecast: Forecast, made_in: Month, month: ReturnMonth) -> Int {
  require forecast.month <= made_in < month <= calendar.last_trial_month(forecast.month)
  claim 0 <= result <= forecast.to_come
  claim if month == calendar.last_trial_month(forecast.month) { result == forecast.to_come }

  (bought, last) = (forecast.month, calendar.last_trial_month(forecast.month))
  proof usual_rises(experience, bought, made_in, month)
  so_far = usual_by(experience, bought, made_in)
  remaining = usual_by(experience, bought, last) - so_far
  share_of(forecast.to_come, usual_by(experience, bought, month) - so_far, remaining)
}

fn Schedule.new(experience: Experience, forecast: Forecast, made_in: Month) -> Schedule {
  require forecast.month <= made_in < calendar.last_trial_month(forecast.month)
  claim result.forecast == forecast and result.made_in == made_in

  var counts = List.filled(return_month_count, 0), running_total = 0
  for month in made_in + 1..calendar.last_trial_month(forecast.month) + 1 {
    invariant running_total
      == if month == made_in + 1 { 0 } else { due_by(experience, forecast, made_in, month - 1) }
    invariant counts.sum() == running_total

    proof usual_rises(experience, forecast.month, month - 1, month)
    due = due_by(experience, forecast, made_in, month)
    counts[month] = due - running_total
    running_total = due
  }

  Schedule { forecast, made_in, counts }
}

pub type Arrivals { pub readonly rows: List<Schedule>, pub readonly by_return_month: List<Int> }
  claim @by_return_month.size == return_month_count
  // Each column's total is the sum of its cells, and the columns and the rows agree exactly.
  claim every month, total in @by_return_month { total == @rows.sum(row => row.counts[month]) }
  claim @by_return_month.sum() == @rows.sum(row => row.forecast.to_come)

pub fn Arrivals.new(books: Books) -> Arrivals {
  claim never panics
  claim terminates

  // It splits the very forecasts that the forecast table lists.
  claim result.rows.map(row => row.forecast) == forecast.forecasts(books)
  claim every row in result.rows { row.made_in == books.month }

  rows: List<Schedule> = match Experience.of(books) {
    some(experience) => forecast.forecasts(books).map(it => Schedule(experience, it, books.month))
    none => []
  }

  Arrivals {
    by_return_month: triangle.column_totals(rows.map(row => row.counts), return_month_count),
    rows,
  }
}

pub fn Arrivals.row(self, bought: Month) -> Schedule? {
  @rows.first_where(row => row.forecast.month == bought)
}

// A column's total to come, if it has any forecast cells.
pub fn Arrivals.expected_in(self, month: ReturnMonth) -> Int? {
  claim (result else 0) == @by_return_month[month]

  if @rows.any(row => row.cell(month) is not none) { @by_return_month[month] } else { none }
}

// Whatever is sold or sent back after the date being viewed, the forecast cells are the same.
pub proof fn the_future_is_ignored(a: Company, b: Company, month: Month) {
  require forecast.share_a_past(a, b, month)
  claim Arrivals(Books(a, month)) == Arrivals(Books(b, month))

  forecast.the_future_is_ignored(a, b, month)
}
