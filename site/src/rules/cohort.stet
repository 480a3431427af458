// One month's buyers, and the mattresses that they send back.
import ./calendar { Month, Night }
import ./quality { Quality }

// This is the top of the chart that sales are drawn on.
pub const max_sales = 5000

pub type Sales = Int where 0 <= it <= max_sales

// A month's sales are numbered from 0, and `sale` is the number of the one that came back.
pub data Return { sale: Size, night: Night, day: Int }

// The day of a sale. A month's sales are spread evenly over it, and the last is on its last day.
pub fn sale_day(month: Month, sold: Sales, sale: Size) -> Int {
  require sale < sold
  claim calendar.is_in_month(result, month)
  claim if sale == sold - 1 { result == calendar.last_day(month) }

  calendar.last_day(month) - (sold - 1 - sale) * calendar.days_in(month) / sold
}

pub type Cohort {
  pub readonly month: Month,
  pub readonly sold: Sales,
  pub readonly returns: List<Return>,
}
  // Every return belongs to one of this month's sales, and comes within that sale's trial.
  claim every it in @returns {
    it.sale < @sold and it.day == sale_day(@month, @sold, it.sale) + it.night
  }
  // No mattress comes back twice.
  claim every later in 0..@returns.size {
    every earlier in 0..later { @returns[earlier].sale < @returns[later].sale }
  }
  claim @returns.size <= @sold

// All that will ever happen to a month's sales.
pub fn Cohort.new(month: Month, sold: Sales, quality: Quality) -> Cohort {
  claim result.month == month and result.sold == sold

  // The share that comes back depends on the mattress alone, to the nearest whole one.
  claim result.returns.size == (sold * quality.percent + 50) / 100

  timing = quality.timing()

  // Each sale adds some hundredths of a return, and the one that completes a return comes back.
  var returns = List<Return>(), hundredths = 50
  for sale in 0..sold {
    invariant returns.size * 100 + hundredths == sale * quality.percent + 50

    hundredths += quality.percent
    if hundredths < 100 { continue }
    hundredths -= 100
    night = timing.night_of(returns.size)
    returns.push(Return { sale, night, day: sale_day(month, sold, sale) + night })
  }

  Cohort { month, sold, returns }
}

// The same buyers, with only the returns that had happened by the end of `today`.
pub fn Cohort.as_of(self, today: Int) -> Cohort {
  claim result.month == @month and result.sold == @sold
  claim result.returns == @returns.filter(it => it.day <= today)

  Cohort { month: @month, sold: @sold, returns: @returns.filter(it => it.day <= today) }
}

// How many of these buyers sent their mattress back during a month.
pub fn Cohort.returned_in(self, month: Month) -> Size {
  claim if month < @month { result == 0 }

  @returns.count(it => calendar.is_in_month(it.day, month))
}

// Whether any of these buyers' trials goes on after `today`.
pub fn Cohort.is_incomplete(self, today: Int) -> Bool {
  claim result == any sale in 0..@sold {
    sale_day(@month, @sold, sale) + calendar.trial_nights > today
  }

  // A month that's called complete never gets another return.
  claim if not result {
    every it in @returns { it.day <= today }
  }

  @sold > 0 and calendar.last_trial_day(@month) > today
}

// The returns up to one day can be picked out of those up to a later one.
pub proof fn cutting_twice(all: [Return], earlier: Int, later: Int) {
  require earlier <= later
  claim all.filter(it => it.day <= earlier)
    == all.filter(it => it.day <= later).filter(it => it.day <= earlier)

  if all.size > 0 { cutting_twice(all[1..], earlier, later) }
}
