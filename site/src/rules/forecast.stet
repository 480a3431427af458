// Estimates the returns still to come. It's given only the books, so it can't see past their date,
// and it isn't told the true return rate or timing. It learns both from the finished months.
import ./books { Books }
import ./calendar { Month, trial_nights }
import ./cohort { Cohort, Sales, max_sales }
import ./company { Company }
import ./rate { Rate }

// What the finished months teach: of `sold` mattresses, `back_by_night[n]` were back by night n.
pub type Experience { pub readonly sold: Int, pub readonly back_by_night: List<Int> }
  claim @sold > 0 and @back_by_night.size == trial_nights + 1
  claim every count in @back_by_night { 0 <= count <= calendar.month_count * max_sales }
  // The counts never fall from one night to a later one.
  claim every later, count in @back_by_night {
    every earlier in 0..later { @back_by_night[earlier] <= count }
  }

// How many of these months' mattresses came back on one night of their trials.
spec fn back_on(cohorts: [Cohort], night: Int) -> Int {
  claim 0 <= result <= cohorts.size * max_sales

  cohorts.sum(cohort => cohort.returns.count(it => it.night == night))
}

// How many came back on that night or an earlier one.
spec fn back_by(cohorts: [Cohort], night: Int) -> Int {
  claim 0 <= result <= cohorts.size * max_sales

  cohorts.sum(cohort => cohort.returns.count(it => it.night <= night))
}

proof fn nights_add_up(cohorts: [Cohort], night: Int) {
  claim back_by(cohorts, night) == back_by(cohorts, night - 1) + back_on(cohorts, night)

  if cohorts.size > 0 { nights_add_up(cohorts[1..], night) }
}

// This is none until some month's trials have all ended.
pub fn Experience.of(books: Books) -> Experience? {
  claim (result is none) == books.finished().is_empty()

  // It learns from every finished month, and from no other.
  claim if result is some(learned) {
    learned.sold == books.finished().sum(it => it.sold)
      and every night, count in learned.back_by_night { count == back_by(books.finished(), night) }
  }

  finished = books.finished()
  var sold = 0, counts = List.filled(trial_nights + 1, 0)
  for done, cohort in finished {
    invariant sold == finished[..done].sum(it => it.sold)
    invariant every night, count in counts { count == back_on(finished[..done], night) }

    sold += cohort.sold
    for counted, it in cohort.returns {
      invariant every night, count in counts {
        count
          == back_on(finished[..done], night)
            + cohort.returns[..counted].count(other => other.night == night)
      }

      counts[it.night] += 1
    }
  }

  if sold == 0 { return none }
  for night in 1..=trial_nights {
    invariant every other, count in counts {
      count == if other < night { back_by(finished, other) } else { back_on(finished, other) }
    }

    proof nights_add_up(finished, night)
    counts[night] += counts[night - 1]
  }

  Experience { sold, back_by_night: counts }
}

// The share of buyers who have usually sent their mattress back after so many nights.
fn Experience.share_after(self, nights: Int) -> F64 {
  require nights >= 0

  F64(@back_by_night[min(nights, trial_nights)]) / F64(@sold)
}

// The same for a whole month's buyers, whose trials began on different days.
fn Experience.share_by(self, today: Int, month: Month) -> F64 {
  require today >= calendar.last_day(month)

  var total = 0.0
  for day in calendar.first_day(month)..=calendar.last_day(month) {
    total += @share_after(today - day)
  }

  total / F64(calendar.days_in(month))
}

// `usual` is how many would be back by now if this month were like the finished ones.
pub data Forecast { month: Month, sold: Sales, returned: Int, usual: Int, to_come: Int }
  // It never takes back a return, or expects more mattresses than are left in people's homes.
  where returned >= 0 and to_come >= 0 and returned + to_come <= sold

// The rate that the month is expected to finish with.
pub fn Forecast.rate(self) -> Rate? { Rate.of(@returned + @to_come, @sold) }

// A month's pace is judged as if this many more returns had come right on time. Otherwise one
// early return in a small month would double its forecast.
const steadying_returns = 5.0

// A month that's running at twice the usual pace is expected to keep that up.
fn Experience.forecast(self, cohort: Cohort, today: Int) -> Forecast {
  require today >= calendar.last_day(cohort.month)
  claim result.month == cohort.month and result.sold == cohort.sold
  claim result.returned == cohort.returns.size

  (sold, returned) = (cohort.sold, cohort.returns.size)
  usual_so_far = F64(sold) * @share_by(today, cohort.month)
  usual_rest = F64(sold) * @share_after(trial_nights) - usual_so_far
  pace = (F64(returned) + steadying_returns) / (usual_so_far + steadying_returns)
  Forecast {
    month: cohort.month,
    sold,
    returned,
    usual: usual_so_far.round().to_int_clamped(0, sold),
    to_come: (pace * usual_rest).round().to_int_clamped(0, sold - returned),
  }
}

// A forecast for each incomplete month, or no forecasts if there's nothing yet to learn from.
pub fn forecasts(books: Books) -> List<Forecast> {
  claim never panics
  claim terminates
  claim result.size == if books.finished().is_empty() { 0 } else { books.incomplete().size }

  // Each starts from its own month's sales, and from the returns that are in the books.
  claim every i, it in result {
    buyers = books.incomplete()[i]
    it.month == buyers.month and it.sold == buyers.sold and it.returned == buyers.returns.size
  }

  experience = Experience.of(books) else return []
  books.incomplete().map(cohort => experience.forecast(cohort, books.today()))
}

// Two companies have had the same sales and the same returns up to the end of `month`.
pub spec fn share_a_past(a: Company, b: Company, month: Month) -> Bool {
  today = calendar.last_day(month)
  every i in 0..=month {
    a.cohorts[i].sold == b.cohorts[i].sold
      and a.cohorts[i].returns.filter(it => it.day <= today)
        == b.cohorts[i].returns.filter(it => it.day <= today)
  }
}

// Whatever is sold or sent back after the date being viewed, the forecasts are the same.
pub proof fn the_future_is_ignored(a: Company, b: Company, month: Month) {
  require share_a_past(a, b, month)
  claim Books(a, month) == Books(b, month)
  claim forecasts(Books(a, month)) == forecasts(Books(b, month))
}

// Companies that share a past up to one date had the same books on every earlier one too.
pub proof fn earlier_books_agree(a: Company, b: Company, earlier: Month, later: Month) {
  require earlier <= later and share_a_past(a, b, later)
  claim Books(a, earlier) == Books(b, earlier)

  (first, second) = (calendar.last_day(earlier), calendar.last_day(later))
  prove every i in 0..=earlier {
    a.cohorts[i].returns.filter(it => it.day <= first)
      == b.cohorts[i].returns.filter(it => it.day <= first)
  } by {
    cohort.cutting_twice(a.cohorts[i].returns, first, second)
    cohort.cutting_twice(b.cohorts[i].returns, first, second)
  }
}
