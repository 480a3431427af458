// The bad month that the reader has slipped in, and how far the year has been played.
import ../rules/books { Books }
import ../rules/calendar { FutureMonth, Month, last_month }
import ../rules/company { BadMonth, Company }
import ../rules/measures { Measure, Trace }
import ../rules/quality { Fault, Percent, Quality }
import ../sketch

const time_per_month = 700ms

pub var month: FutureMonth? = none
pub var fault = Fault.hard_foam
pub var percent: Percent = 35
pub var viewed: Month = last_month

pub live bad: BadMonth? = if @month is some(month) {
  BadMonth { month, quality: Quality { percent: @percent, fault: @fault } }
} else {
  none
}

pub live company = Company(sketch.plan, @bad)
pub live books = Books(@company, @viewed)

live without = Measure.all.map(measure => measure.readings(sketch.company))

pub live traces = Measure.all.map(measure => Trace {
  measure,
  actual: measure.readings(@company),
  without: @without[Int(measure)],
})

// Plays the rest of the year, from just before the bad month.
pub action replay() {
  restart if running

  @viewed = (@month else calendar.first_future_month) - 1
  while @viewed < last_month {
    await sleep(time_per_month)
    @viewed += 1
  }
}

pub fn view_date(chosen: Month) {
  replay.stop()
  @viewed = chosen
}

pub fn slip_in(chosen: FutureMonth) {
  @month = chosen
  replay()
}

pub fn take_out() {
  @month = none
  view_date(last_month)
}

pub fn set_fault(chosen: Fault) { @fault = chosen }

pub fn set_percent(chosen: Percent) { @percent = chosen }
