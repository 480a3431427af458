// Three ways to measure returns, and which of them notices a bad month first.
import ./books { Books }
import ./calendar { Month, month_count }
import ./company { Company }
import ./forecast
import ./rate { Rate }

pub type Measure = headline | finished | forecast

// Every measure has the same alarm, which is four points over the true rate.
pub const alarm_percent = 18

// A month's returns over the same month's sales, though they're mostly different people's.
pub fn headline(books: Books, month: Month) -> Rate? {
  require month <= books.month

  Rate.of(books.returned_in(month), books.cohorts[month].sold)
}

// The rate of the latest month whose trials have all ended.
fn latest_finished(books: Books) -> Rate? {
  finished = books.finished()
  cohort = try finished.last()
  Rate.of(cohort.returns.size, cohort.sold)
}

// The highest rate that's forecast for a month that is still on trial.
fn worst_forecast(books: Books) -> Rate? {
  rates = forecast.forecasts(books).filter_map(it => Rate.of(it.returned + it.to_come, it.sold))
  rates.max_by(rate => rate.tenths())
}

pub fn Measure.read(self, books: Books) -> Rate? {
  match self {
    :headline => headline(books, books.month)
    :finished => latest_finished(books)
    :forecast => worst_forecast(books)
  }
}

// What a measure said at the end of each month, from the books as they stood then.
pub type Readings = List<Rate?> where it.size == month_count

pub fn Measure.readings(self, company: Company) -> Readings {
  claim never panics
  claim terminates

  List.filled_by(month_count, month => @read(Books(company, month)))
}

// An alarm is false if it would have rung without the bad month too.
pub type Alarm = silent | false_alarm | true_alarm

fn rings(reading: Rate?) -> Bool { reading is some(rate) and rate.is_above(alarm_percent) }

// One measure's readings, with the bad month and as they would have been without it.
pub data Trace { measure: Measure, actual: Readings, without: Readings }

pub fn Trace.alarm(self, month: Month) -> Alarm {
  if not rings(@actual[month]) { return :silent }
  if rings(@without[month]) { :false_alarm } else { :true_alarm }
}

// The first month, up to the one being viewed, at whose end the bad month set off the alarm.
pub fn Trace.noticed(self, viewed: Month) -> Month? {
  claim match result {
    some(first) => first <= viewed
      and @alarm(first) == :true_alarm
      and every month in 0..first { @alarm(month) != :true_alarm }
    none => every month in 0..=viewed { @alarm(month) != :true_alarm }
  }

  for month in 0..=viewed {
    if @alarm(month) == :true_alarm { return month }
  }

  none
}

// The measures that noticed before any other did. There are several if they tied.
pub fn first_to_notice(traces: [Trace], viewed: Month) -> List<Measure> {
  months = traces.filter_map(trace => trace.noticed(viewed))
  earliest = months.min() else return []
  traces.filter(trace => trace.noticed(viewed) == earliest).map(trace => trace.measure)
}
