import ../helpers { rise_and_fall }
import ./company { BadMonth }
import ./model { Model }
import ./quality { Quality }

const march = 8

fn bad_march(fault: quality.Fault) -> BadMonth {
  BadMonth { month: march, quality: Quality { percent: 35, fault } }
}

fn percent_for(month: Month, known: Books) -> Int {
  found = forecasts(known).first_where(it => it.month == month) else panic("it has no forecast")
  (found.returned + found.to_come) * 100 / found.sold
}

// What would be learned if every return came on the same night of its trial.
pub fn all_back_on(night: Int) -> Experience {
  Experience {
    sold: 100,
    back_by_night: List.filled_by(trial_nights + 1, n => if n < night { 0 } else { 14 }),
  }
}

test "there's no forecast until July's trials have ended, in November" {
  whole = Company(rise_and_fall)
  expect forecasts(Books(whole, 3)).is_empty()
  expect forecasts(Books(whole, 4)).map(it => Int(it.month)) == [1, 2, 3, 4]
}

test "a forecast that's worked out by hand" {
  // Of a thousand earlier mattresses, 30 came back on night 1 and another 70 on night 100.
  var back_by_night = List.filled(trial_nights + 1, 30)
  (back_by_night[0], back_by_night[trial_nights]) = (0, 100)
  experience = Experience { sold: 1000, back_by_night }

  // Every one of January's buyers has had between 28 and 58 nights, so 30 would be usual.
  // With 49 back, the pace is 54 / 35, and that times the usual 70 is 108.
  today = calendar.last_day(7)
  january = Cohort(6, 1000, quality.sound).as_of(today)
  expect january.returns.size == 49
  expect experience.forecast(january, today)
    == Forecast { month: 6, sold: 1000, returned: 49, usual: 30, to_come: 108 }
}

test "through 2027, forecasts for sound months are within two points of what happens" {
  whole = Company(rise_and_fall)
  for it in forecasts(Books(whole, each(6..18))) {
    actual = whole.cohorts[it.month].returns.size
    expect (it.returned + it.to_come - actual).abs() * 50 <= it.sold
  }
}

test "hard foam shows in the forecast at once, and weak springs only when they sag" {
  expect percent_for(march, Books(Company(rise_and_fall, bad_march(:hard_foam)), march)) >= 30
  springs = Company(rise_and_fall, bad_march(:weak_springs))
  expect 13 <= percent_for(march, Books(springs, march + 1)) <= 15
  expect percent_for(march, Books(springs, march + 3)) >= 30
}

test "later sales and a later bad month leave a forecast as it was" (
  sales: [Sales; 12],
  bad: BadMonth,
) {
  viewed = bad.month - 1
  changed = List.filled_by(12, i => if i + 6 <= viewed { rise_and_fall[i] } else { sales[i] })
  expect forecasts(Books(Company(changed, bad), viewed))
    == forecasts(Books(Company(rise_and_fall), viewed))
}

test "every incomplete month has a forecast, whatever is drawn" (
  sales: [Sales; 12],
  bad: BadMonth?,
  viewed: calendar.FutureMonth,
) {
  known = Books(Company(sales.map(sold => sold), bad), viewed)
  expect forecasts(known).map(it => it.month) == known.incomplete().map(it => it.month)
}

test "every figure of every forecast is the plain model's, to the nearest mattress" (
  sales: [Sales; 12],
  bad: BadMonth?,
  viewed: Month,
) {
  whole = Company(sales.map(sold => sold), bad)
  (found, expected) = (forecasts(Books(whole, viewed)), Model(whole, viewed).estimates())
  expect found.map(it => (Int(it.month), Int(it.sold), it.returned))
    == expected.map(it => (it.month, it.sold, it.returned))
  for i, it in found {
    expect expected[i].usual.is_nearest(it.usual) and expected[i].to_come.is_nearest(it.to_come)
  }
}

test "a month that's far ahead of the usual pace isn't expected to return more than it sold" {
  // Hardly any earlier mattress came back before its last night.
  var back_by_night = List.filled(trial_nights + 1, 0)
  back_by_night[trial_nights] = 100
  today = calendar.last_day(7)
  january = Cohort(6, 1000, quality.sound).as_of(today)
  expect Experience { sold: 1000, back_by_night }.forecast(january, today)
    == Forecast { month: 6, sold: 1000, returned: 49, usual: 0, to_come: 951 }
}
