// What the company knows at the end of one month. Every figure on the page is worked out from this.
import ./calendar { Month }
import ./cohort { Cohort }
import ./company { Company }

pub type Books { pub readonly month: Month, pub readonly cohorts: List<Cohort> }
  // The books have no sale and no return from after their date.
  claim @cohorts.size == @month + 1
  claim every month, cohort in @cohorts { cohort.month == month }
  claim every cohort in @cohorts {
    every it in cohort.returns { it.day <= calendar.last_day(@month) }
  }

pub fn Books.new(company: Company, month: Month) -> Books {
  claim result.month == month

  // Nothing that has happened is left out.
  claim every i, cohort in result.cohorts {
    cohort.sold == company.cohorts[i].sold
      and cohort.returns
        == company.cohorts[i].returns.filter(it => it.day <= calendar.last_day(month))
  }

  today = calendar.last_day(month)
  Books { month, cohorts: company.cohorts[..=month].map(cohort => cohort.as_of(today)) }
}

pub fn Books.today(self) -> Int { calendar.last_day(@month) }

// The purchase months whose trials are still running.
pub fn Books.incomplete(self) -> List<Cohort> {
  @cohorts.filter(cohort => cohort.is_incomplete(@today()))
}

// The purchase months that had sales, and whose trials have all ended.
pub fn Books.finished(self) -> List<Cohort> {
  claim every cohort in result { calendar.last_trial_day(cohort.month) <= @today() }

  @cohorts.filter(cohort => cohort.sold > 0 and not cohort.is_incomplete(@today()))
}

// How many mattresses came back during a month, whenever they were bought.
pub fn Books.returned_in(self, month: Month) -> Int {
  @cohorts.sum(cohort => cohort.returned_in(month))
}
