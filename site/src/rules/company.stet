// The whole story of the company, including what hasn't happened yet. Nothing that measures or
// forecasts is given this. It gets the Books for one date instead.
import ./calendar { FutureMonth, Month, first_future_month, month_count }
import ./cohort { Cohort, Sales }
import ./quality { Quality }

pub const future_count = month_count - first_future_month

// The sales of January to December 2027.
pub type Plan = List<Sales> where it.size == future_count

// They grew by about 40% a month before the reader came.
const past_sales: List<Sales> = [300, 420, 590, 830, 1160, 1620]

pub data BadMonth { month: FutureMonth, quality: Quality }

pub fn sales_in(plan: Plan, month: Month) -> Sales {
  // The reader's twelve figures are January to December, and she can't redraw the past.
  claim result == (past_sales + plan)[month]

  if month < first_future_month { past_sales[month] } else { plan[month - first_future_month] }
}

fn quality_in(bad: BadMonth?, month: Month) -> Quality {
  if bad is some(batch) and batch.month == month { batch.quality } else { quality.sound }
}

pub type Company { pub readonly cohorts: List<Cohort> }
  claim @cohorts.size == month_count
  claim every month, cohort in @cohorts { cohort.month == month }

pub fn Company.new(plan: Plan, bad: BadMonth? = none) -> Company {
  claim never panics
  claim terminates
  claim every month in 0..month_count { result.cohorts[month].sold == sales_in(plan, month) }

  // However sales go, 14% of every month comes back, unless it's the bad one.
  claim every cohort in result.cohorts {
    if bad?.month != cohort.month { cohort.returns.size == (cohort.sold * 14 + 50) / 100 }
  }

  // Of the bad month, the share that the reader chose comes back, to within half a mattress.
  claim if bad is some(batch) {
    spoiled = result.cohorts[batch.month]
    -50 < spoiled.returns.size * 100 - spoiled.sold * batch.quality.percent <= 50
  }

  // What happens to a month's mattresses depends on that month's sales and quality alone.
  claim every month in 0..month_count {
    result.cohorts[month] == match bad {
      some(batch) if batch.month == month => Cohort(month, sales_in(plan, month), batch.quality)
      else => Cohort(month, sales_in(plan, month), quality.sound)
    }
  }

  var cohorts = List<Cohort>()
  for month in 0..month_count {
    cohorts.push(Cohort(month, sales_in(plan, month), quality_in(bad, month)))
  }

  Company { cohorts }
}

// A bad month has no fewer returns in all, and leaves every other month as it was.
pub proof fn a_bad_month_only_adds_its_own_returns(plan: Plan, bad: BadMonth, month: Month) {
  spec spoiled = Company(plan, bad).cohorts[month]
  spec sound = Company(plan).cohorts[month]
  claim spoiled.sold == sound.sold and spoiled.returns.size >= sound.returns.size
  claim if month != bad.month { spoiled == sound }
}

// Whoever would have sent a sound mattress back still does, on the same day. So a bad month can't
// make any month's returns look lower.
pub proof fn a_bad_month_hides_no_return(
  plan: Plan,
  bad: BadMonth,
  bought: Month,
  returned: Month,
) {
  spec spoiled = Company(plan, bad).cohorts[bought]
  spec sound = Company(plan).cohorts[bought]
  claim every it in sound.returns { spoiled.returns.has(it) }
  claim spoiled.returned_in(returned) >= sound.returned_in(returned)
}
