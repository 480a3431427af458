// Three ways to measure returns, and which of them notices a bad month first.
import ./books { Books }
import ./calendar { Month, month_count }
import ./company { BadMonth, Company, Plan }
import ./forecast
import ./rate { Rate }
import ./triangle { Triangle }

pub type Measure = headline | finished | forecast

// Every measure has the same alarm, which is four points over the true rate.
pub const alarm_percent = 18

// A month's returns over the same month's sales, though they're mostly different people's.
pub fn headline(books: Books, month: Month) -> Rate? {
  require month <= books.month
  claim (result is none) == (books.cohorts[month].sold == 0)

  // What it divides is the total under that month's column of the triangle.
  claim if result is some(rate) {
    rate.returns == Triangle(books).by_return_month[month]
      and rate.sales == books.cohorts[month].sold
  }

  Rate.of(books.returned_in(month), books.cohorts[month].sold)
}

// The rate of the latest month whose trials have all ended.
fn latest_finished(books: Books) -> Rate? {
  claim (result is none) == books.finished().is_empty()
  claim if result is some(rate) {
    any latest in books.finished() {
      rate.returns == latest.returns.size
        and rate.sales == latest.sold
        and every other in books.finished() { other.month <= latest.month }
    }
  }

  finished = books.finished()
  cohort = try finished.last()
  Rate.of(cohort.returns.size, cohort.sold)
}

// The highest rate that's forecast for a month that is still on trial.
fn worst_forecast(books: Books) -> Rate? {
  spec expected = forecast.forecasts(books)
  claim (result is none) == expected.is_empty()
  claim if result is some(worst) {
    any it in expected {
      worst.returns == it.returned + it.to_come and worst.sales == it.sold
    }
  }

  // No month is forecast to do worse, by however little.
  claim if result is some(worst) {
    every it in expected {
      (it.returned + it.to_come) * worst.sales <= worst.returns * it.sold
    }
  }

  rates = forecast.forecasts(books).filter_map(it => it.rate())
  worst = try rates.max_by(it => it.rank())
  prove every it in rates { it.returns * worst.sales <= worst.returns * it.sales } by {
    rate.ranks_are_exact(it, worst)
  }

  worst
}

pub fn Measure.read(self, books: Books) -> Rate? {
  match self {
    :headline => headline(books, books.month)
    :finished => latest_finished(books)
    :forecast => worst_forecast(books)
  }
}

// What a measure said at the end of each month, from the books as they stood then.
pub type Readings = List<Rate?> where it.size == month_count

pub fn Measure.readings(self, company: Company) -> Readings {
  claim never panics
  claim terminates
  claim every month, reading in result { reading == @read(Books(company, month)) }

  List.filled_by(month_count, month => @read(Books(company, month)))
}

// The headline that the page draws for a month is that month's column in the triangle of any later
// date, over that month's sales.
pub proof fn headlines_match_the_triangle(company: Company, month: Month, viewed: Month) {
  require month <= viewed

  spec column = Triangle(Books(company, viewed)).by_return_month[month]
  claim match Measure.headline.readings(company)[month] {
    some(rate) => rate.returns == column and rate.sales == company.cohorts[month].sold
    none => company.cohorts[month].sold == 0
  }

  books.past_totals_are_final(company, month, month)
  books.past_totals_are_final(company, month, viewed)
}

// Nothing that's sold or sent back after a date changes a reading up to that date.
pub proof fn readings_ignore_the_future(measure: Measure, a: Company, b: Company, viewed: Month) {
  require forecast.share_a_past(a, b, viewed)
  claim every month in 0..=viewed { measure.readings(a)[month] == measure.readings(b)[month] }

  prove every month in 0..=viewed { Books(a, month) == Books(b, month) } by {
    forecast.earlier_books_agree(a, b, month, viewed)
  }
}

// An alarm is false if it would have rung without the bad month too.
pub type Alarm = silent | false_alarm | true_alarm

fn rings(reading: Rate?) -> Bool { reading is some(rate) and rate.is_above(alarm_percent) }

// How the race writes a reading.
pub fn written(reading: Rate) -> Text {
  // No reading that rings looks as if it shouldn't have.
  claim if is_over_18_percent(reading) { result != "18.0%" }

  // Only those that are under 18.05% are put in words.
  claim if is_over_18_percent(reading) and reading.returns * 2000 < reading.sales * 361 {
    result == "just over 18%"
  } else {
    result == reading.label()
  }

  if rings(reading) and reading.tenths() == alarm_percent * 10 {
    return "just over {alarm_percent}%"
  }

  reading.label()
}

// One measure's readings, with the bad month and as they would have been without it.
pub data Trace { measure: Measure, actual: Readings, without: Readings }

spec fn is_over_18_percent(reading: Rate?) -> Bool {
  reading is some(rate) and rate.returns * 50 > rate.sales * 9
}

pub fn Trace.alarm(self, month: Month) -> Alarm {
  claim (result != :silent) == is_over_18_percent(@actual[month])
  claim (result == :false_alarm)
    == (is_over_18_percent(@actual[month]) and is_over_18_percent(@without[month]))

  if not rings(@actual[month]) { return :silent }
  if rings(@without[month]) { :false_alarm } else { :true_alarm }
}

// The first month, up to the one being viewed, at whose end the bad month set off the alarm.
pub fn Trace.noticed(self, viewed: Month) -> Month? {
  claim match result {
    some(first) => first <= viewed
      and @alarm(first) == :true_alarm
      and every month in 0..first { @alarm(month) != :true_alarm }
    none => every month in 0..=viewed { @alarm(month) != :true_alarm }
  }

  for month in 0..=viewed {
    if @alarm(month) == :true_alarm { return month }
  }

  none
}

// No measure is credited with noticing a bad month before its mattresses have been sold.
pub proof fn nothing_is_noticed_early(trace: Trace, plan: Plan, bad: BadMonth, viewed: Month) {
  require trace.actual == trace.measure.readings(Company(plan, bad))
  require trace.without == trace.measure.readings(Company(plan))
  claim if trace.noticed(viewed) is some(first) { first >= bad.month }

  readings_ignore_the_future(trace.measure, Company(plan, bad), Company(plan), bad.month - 1)
}

// Nor with noticing weak springs before any of them can have sagged.
pub proof fn weak_springs_are_noticed_late(trace: Trace, plan: Plan, bad: BadMonth, month: Month) {
  require trace.actual == trace.measure.readings(Company(plan, bad))
  require trace.without == trace.measure.readings(Company(plan))
  require bad.quality.fault == :weak_springs
  require calendar.last_day(month) <= calendar.first_day(bad.month) + 60
  claim trace.alarm(month) != :true_alarm

  books.weak_springs_are_unseen_at_first(plan, bad, month)
}

// The measures that noticed before any other did. There are several if they tied.
pub fn first_to_notice(traces: [Trace], viewed: Month) -> List<Measure> {
  claim never panics
  claim terminates

  // A winner's alarm has truly rung by the date being viewed, and nobody's rang before it.
  claim every measure: Measure {
    result.has(measure) == any trace in traces {
      trace.measure == measure and any month in 0..=viewed {
        trace.alarm(month) == :true_alarm and every rival in traces {
          every earlier in 0..month { rival.alarm(earlier) != :true_alarm }
        }
      }
    }
  }

  months = traces.filter_map(trace => trace.noticed(viewed))
  earliest = months.min() else return []
  traces.filter(trace => trace.noticed(viewed) == earliest).map(trace => trace.measure)
}
