// One month's buyers, and the mattresses that they send back.
import ./calendar { Month, Night }
import ./quality { Percent, Quality, usual_percent }

// This is the top of the chart that sales are drawn on.
pub const max_sales = 5000

pub type Sales = Int where 0 <= it <= max_sales

// A month's sales are numbered from 0, and `sale` is the number of the one that came back.
pub data Return { sale: Size, night: Night, day: Int }

// The day of a sale. A month's sales are spread evenly over it, and the last is on its last day.
pub fn sale_day(month: Month, sold: Sales, sale: Size) -> Int {
  require sale < sold
  claim calendar.is_in_month(result, month)
  claim if sale == sold - 1 { result == calendar.last_day(month) }

  calendar.last_day(month) - (sold - 1 - sale) * calendar.days_in(month) / sold
}

pub type Cohort {
  pub readonly month: Month,
  pub readonly sold: Sales,
  pub readonly returns: List<Return>,
}
  // Every return belongs to one of this month's sales, and comes within that sale's trial.
  claim every it in @returns {
    it.sale < @sold and it.day == sale_day(@month, @sold, it.sale) + it.night
  }
  // No mattress comes back twice.
  claim every later in 0..@returns.size {
    every earlier in 0..later { @returns[earlier].sale != @returns[later].sale }
  }
  claim @returns.size <= @sold

// So many hundredths of these sales, to the nearest mattress.
fn share_of(sales: Sales, percent: Percent) -> Int { (sales * percent + 50) / 100 }

// Whether this buyer sends even a sound mattress back. Such buyers are spread evenly over a month.
fn returns_anyway(sale: Int) -> Bool { (sale * usual_percent + 50) % 100 + usual_percent >= 100 }

// These are some of a month's returns, in the order of their sales.
spec fn are_in_order(listed: [Return], month: Month, sold: Sales) -> Bool {
  every later, it in listed {
    it.sale < sold
      and it.day == sale_day(month, sold, it.sale) + it.night
      and every earlier in 0..later { listed[earlier].sale < it.sale }
  }
}

// The returns that a month has whatever its quality.
fn usual_returns(month: Month, sold: Sales) -> List<Return> {
  claim result.size == share_of(sold, usual_percent) and are_in_order(result, month, sold)
  claim every it in result { returns_anyway(it.sale) }

  timing = quality.usual_timing()
  var returns = List<Return>()
  for sale in 0..sold {
    if not returns_anyway(sale) { continue }
    night = timing.night_of(returns.size)
    returns.push(Return { sale, night, day: sale_day(month, sold, sale) + night })
  }

  returns
}

// The returns that a fault adds, from among the buyers who would have kept a sound mattress.
fn added_returns(month: Month, sold: Sales, quality: Quality) -> List<Return> {
  claim result.size == share_of(sold, quality.percent) - share_of(sold, usual_percent)
  claim are_in_order(result, month, sold)
  claim every it in result { not returns_anyway(it.sale) }
  claim if quality.fault == :weak_springs {
    every it in result { it.night > 60 }
  }

  usual = share_of(sold, usual_percent)
  (added, keepers) = (share_of(sold, quality.percent) - usual, sold - usual)
  if added == 0 { return [] }
  timing = quality.fault.timing()

  // Each keeper adds some parts of a return, and the one that completes a return comes back.
  var returns = List<Return>(), parts = keepers / 2
  for sale in 0..sold {
    invariant 0 <= parts < keepers
    invariant returns.size * keepers + parts
      == (sale - share_of(sale, usual_percent)) * added + keepers / 2

    if returns_anyway(sale) { continue }
    parts += added
    if parts < keepers { continue }
    parts -= keepers
    night = timing.night_of(usual + returns.size)
    returns.push(Return { sale, night, day: sale_day(month, sold, sale) + night })
  }

  returns
}

// All that will ever happen to a month's sales.
pub fn Cohort.new(month: Month, sold: Sales, quality: Quality) -> Cohort {
  claim result.month == month and result.sold == sold

  // The share that comes back depends on the mattress alone, to the nearest whole one.
  claim result.returns.size == (sold * quality.percent + 50) / 100

  Cohort { month, sold, returns: usual_returns(month, sold) + added_returns(month, sold, quality) }
}

// The same buyers, with only the returns that had happened by the end of `today`.
pub fn Cohort.as_of(self, today: Int) -> Cohort {
  claim result.month == @month and result.sold == @sold
  claim result.returns == @returns.filter(it => it.day <= today)

  Cohort { month: @month, sold: @sold, returns: @returns.filter(it => it.day <= today) }
}

// How many of these buyers sent their mattress back during a month.
pub fn Cohort.returned_in(self, month: Month) -> Size {
  claim if month < @month { result == 0 }

  @returns.count(it => calendar.is_in_month(it.day, month))
}

// Whether any of these buyers' trials goes on after `today`.
pub fn Cohort.is_incomplete(self, today: Int) -> Bool {
  claim result == any sale in 0..@sold {
    sale_day(@month, @sold, sale) + calendar.trial_nights > today
  }

  // A month that isn't incomplete never gets another return.
  claim if not result {
    every it in @returns { it.day <= today }
  }

  @sold > 0 and calendar.last_trial_day(@month) > today
}

// The returns up to one day can be picked out of those up to a later one.
pub proof fn cutting_twice(all: [Return], earlier: Int, later: Int) {
  require earlier <= later
  claim all.filter(it => it.day <= earlier)
    == all.filter(it => it.day <= later).filter(it => it.day <= earlier)

  if all.size > 0 { cutting_twice(all[1..], earlier, later) }
}

// For sixty nights from its first sale, a month with weak springs has a sound month's returns.
pub proof fn springs_are_sound_at_first(month: Month, sold: Sales, weak: Quality, today: Int) {
  require weak.fault == :weak_springs and today <= calendar.first_day(month) + 60
  claim Cohort(month, sold, weak).returns.filter(it => it.day <= today)
    == Cohort(month, sold, quality.sound).returns.filter(it => it.day <= today)
}
