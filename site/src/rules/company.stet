// The whole story of the company, including what hasn't happened yet. Nothing that measures or
// forecasts is given this. It gets the Books for one date instead.
import ./calendar { FutureMonth, Month, first_future_month, month_count }
import ./cohort { Cohort, Sales }
import ./quality { Quality }

pub const future_count = month_count - first_future_month

// The sales of January to December 2027.
pub type Plan = List<Sales> where it.size == future_count

// They grew by about 40% a month before the reader came.
const past_sales: List<Sales> = [300, 420, 590, 830, 1160, 1620]

pub data BadMonth { month: FutureMonth, quality: Quality }

pub fn sales_in(plan: Plan, month: Month) -> Sales {
  if month < first_future_month { past_sales[month] } else { plan[month - first_future_month] }
}

fn quality_in(bad: BadMonth?, month: Month) -> Quality {
  if bad is some(batch) and batch.month == month { batch.quality } else { quality.sound }
}

pub type Company { pub readonly cohorts: List<Cohort> }
  claim @cohorts.size == month_count
  claim every month, cohort in @cohorts { cohort.month == month }

pub fn Company.new(plan: Plan, bad: BadMonth? = none) -> Company {
  claim never panics
  claim terminates
  claim every month in 0..month_count { result.cohorts[month].sold == sales_in(plan, month) }

  // However sales go, the same share of every month comes back, unless it's the bad one.
  claim every cohort in result.cohorts {
    if bad?.month != cohort.month {
      cohort.returns.size == (cohort.sold * quality.usual_percent + 50) / 100
    }
  }

  var cohorts = List<Cohort>()
  for month in 0..month_count {
    cohorts.push(Cohort(month, sales_in(plan, month), quality_in(bad, month)))
  }

  Company { cohorts }
}
