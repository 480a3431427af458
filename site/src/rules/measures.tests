import ../helpers { ragged, rise_and_fall }
import ./calendar { last_month }
import ./company { BadMonth, Plan }
import ./model { Model }
import ./quality { Fault, Quality }
import ./cohort

const flat: Plan = List.filled(12, 1620)
const march = 8

fn race(plan: Plan, month: calendar.FutureMonth, fault: Fault) -> List<Trace> {
  bad = BadMonth { month, quality: Quality { percent: 35, fault } }
  Measure.all.map(measure => Trace {
    measure,
    actual: measure.readings(Company(plan, bad)),
    without: measure.readings(Company(plan)),
  })
}

fn percent_at(readings: Readings, month: Month) -> F64 {
  readings[month]?.percent() else panic("there's no reading")
}

test "the headline is low in growth, true when sales are flat, and high when they fall" {
  expect percent_at(Measure.headline.readings(Company(flat)), 5).is_near(8.0, 0.1)
  expect percent_at(Measure.headline.readings(Company(flat)), last_month).is_near(14.0, 0.5)
  expect percent_at(Measure.headline.readings(Company(rise_and_fall)), 14) > 20.0
}

test "finished months read 14% whatever sales do" {
  readings = Measure.finished.readings(Company(rise_and_fall))
  expect readings[3] is none
  expect percent_at(readings, each(4..18)).is_near(14.0, 0.1)
}

test "a month with no sales has no headline, though mattresses come back in it" {
  known = Books(Company(List.filled(12, 0)), 6)
  expect known.returned_in(6) > 0 and headline(known, 6) is none
}

test "the forecast notices hard foam in the same month, and finished trials four months later" {
  traces = race(rise_and_fall, march, :hard_foam)
  expect traces.map(trace => trace.noticed(last_month)) == [march + 3, march + 4, march]
  expect first_to_notice(traces, last_month) == [:forecast]
  expect first_to_notice(traces, march - 1).is_empty()
}

test "when springs sag late, the headline can tie with the forecast" {
  expect first_to_notice(race(flat, march + 3, :weak_springs), last_month) == [:headline, :forecast]
}

test "an alarm that a slump would have set off anyway isn't counted as noticing" {
  september = 14
  headline_trace = race(rise_and_fall, september, :hard_foam)[0]
  expect headline_trace.alarm(september) == :false_alarm
  expect headline_trace.noticed(september) is none
}

test "the forecast rings for a month that's just over 18%, beside one that's just under" {
  plan: Plan = [1900, 2100, 1900, 2500, 3100, 2800, 3250, 3650, 4300, 4850, 4400, 4950]
  (may, september) = (10, 14)
  bad = BadMonth { month: may, quality: Quality { percent: 35, fault: :weak_springs } }
  expected = forecast.forecasts(Books(Company(plan, bad), september))
  expect expected.any(it => (it.returned + it.to_come) * 100 > it.sold * 18)
  expect race(plan, may, :weak_springs)[2].alarm(september) == :true_alarm
}

test "no measure notices a bad month before it's made" (sales: [cohort.Sales; 12], bad: BadMonth) {
  plan: Plan = sales.map(sold => sold)
  for measure in Measure.all {
    expect measure.read(Books(Company(plan, bad), bad.month - 1))
      == measure.read(Books(Company(plan), bad.month - 1))
  }
}

test "with sound mattresses, only the headline ever rings" (fifties: [u8; 12]) {
  whole = Company(fifties.map(count => cohort.Sales(Int(count) % 101 * 50)))
  expect not Measure.finished.readings(whole).any(rings)
  expect not Measure.forecast.readings(whole).any(rings)
}

test "all three measures read what the plain model does, in every month" {
  bad = BadMonth { month: 9, quality: Quality { percent: 40, fault: each(Fault.all) } }
  whole = Company(if each(true, false) { rise_and_fall } else { ragged }, bad)
  found = Measure.all.map(measure => measure.readings(whole))
  for month in 0..month_count {
    expect found.map(readings => readings[month].map(written)) == Model(whole, month).readings()
  }
}
