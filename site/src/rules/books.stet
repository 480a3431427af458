// What the company knows at the end of one month. Every figure on the page is worked out from this.
import ./calendar { Month }
import ./cohort { Cohort }
import ./company { BadMonth, Company, Plan }

pub type Books { pub readonly month: Month, pub readonly cohorts: List<Cohort> }
  // The books have no sale and no return from after their date.
  claim @cohorts.size == @month + 1
  claim every month, cohort in @cohorts { cohort.month == month }
  claim every cohort in @cohorts {
    every it in cohort.returns { it.day <= calendar.last_day(@month) }
  }

pub fn Books.new(company: Company, month: Month) -> Books {
  claim never panics
  claim terminates
  claim result.month == month

  // Nothing that has happened is left out.
  claim every i, cohort in result.cohorts {
    cohort.sold == company.cohorts[i].sold
      and cohort.returns
        == company.cohorts[i].returns.filter(it => it.day <= calendar.last_day(month))
  }

  today = calendar.last_day(month)
  Books { month, cohorts: company.cohorts[..=month].map(cohort => cohort.as_of(today)) }
}

// These books as they stood at the end of an earlier month.
pub fn Books.as_of(self, month: Month) -> Books {
  require month <= @month
  claim result.month == month

  Books { month, cohorts: @cohorts[..=month].map(it => it.as_of(calendar.last_day(month))) }
}

pub proof fn earlier_books_are_recovered(company: Company, earlier: Month, later: Month) {
  require earlier <= later
  claim Books(company, later).as_of(earlier) == Books(company, earlier)

  prove every i in 0..=earlier {
    Books(company, later).as_of(earlier).cohorts[i] == Books(company, earlier).cohorts[i]
  } by {
    cohort.cutting_twice(
      company.cohorts[i].returns,
      calendar.last_day(earlier),
      calendar.last_day(later),
    )
  }
}

pub fn Books.today(self) -> Int { calendar.last_day(@month) }

// Some buyer still has some of their hundred nights left when this month ends.
spec fn is_on_trial(buyers: Cohort, viewed: Month) -> Bool {
  any sale in 0..buyers.sold {
    cohort.sale_day(buyers.month, buyers.sold, sale) + 100 > calendar.last_day(viewed)
  }
}

// The purchase months whose trials are still running.
pub fn Books.incomplete(self) -> List<Cohort> {
  claim result == @cohorts.filter(it => is_on_trial(it, @month))

  @cohorts.filter(cohort => cohort.is_incomplete(@today()))
}

// The purchase months that had sales, and whose trials have all ended.
pub fn Books.finished(self) -> List<Cohort> {
  claim result == @cohorts.filter(it => it.sold > 0 and not is_on_trial(it, @month))
  claim every cohort in result { calendar.last_trial_day(cohort.month) <= @today() }

  @cohorts.filter(cohort => cohort.sold > 0 and not cohort.is_incomplete(@today()))
}

// How many mattresses came back during a month, whenever they were bought.
pub fn Books.returned_in(self, month: Month) -> Int {
  @cohorts.sum(cohort => cohort.returned_in(month))
}

// A month with sales is listed once, as incomplete or as finished. One without isn't listed.
pub proof fn each_month_is_listed_once(books: Books, month: Month) {
  require month <= books.month
  claim books.incomplete().count(it => it.month == month)
      + books.finished().count(it => it.month == month)
    == if books.cohorts[month].sold > 0 { 1 } else { 0 }
}

// A month that's finished, or sold nothing, already has every return that it will ever get.
pub proof fn finished_months_are_final(company: Company, viewed: Month, month: Month) {
  require month <= viewed

  spec books = Books(company, viewed)
  claim if not books.cohorts[month].is_incomplete(books.today()) {
    books.cohorts[month].returns == company.cohorts[month].returns
  }

  claim every it in books.finished() { it.returns == company.cohorts[it.month].returns }
}

// So the books of any later date don't call it incomplete either, and have the very same returns
// for it.
pub proof fn finished_months_stay_finished(
  company: Company,
  viewed: Month,
  later: Month,
  month: Month,
) {
  require month <= viewed <= later

  spec before = Books(company, viewed)
  spec after = Books(company, later)
  claim if not before.cohorts[month].is_incomplete(before.today()) {
    after.cohorts[month] == before.cohorts[month]
      and not after.cohorts[month].is_incomplete(after.today())
  }
}

// Once a month has ended, every date's books count all that ever came back in it.
pub proof fn past_totals_are_final(company: Company, month: Month, viewed: Month) {
  require month <= viewed
  claim Books(company, viewed).returned_in(month)
    == company.cohorts.sum(it => it.returned_in(month))

  spec books = Books(company, viewed)
  prove every i in 0..=viewed {
    books.cohorts[i].returned_in(month) == company.cohorts[i].returned_in(month)
  }

  prove books.returned_in(month) == company.cohorts[..=viewed].sum(it => it.returned_in(month))
}

// Whatever the reader draws or spoils after a date, the books for that date stay as they were.
pub proof fn later_changes_are_unseen(plan: Plan, redrawn: Plan, bad: BadMonth?, viewed: Month) {
  require every month in 0..=viewed {
    company.sales_in(redrawn, month) == company.sales_in(plan, month)
  }

  claim Books(Company(redrawn, bad), viewed) == Books(Company(plan, bad), viewed)
  claim if bad is some(batch) and batch.month > viewed {
    Books(Company(redrawn, bad), viewed) == Books(Company(plan), viewed)
  }
}

// The books show no sign of weak springs until some buyer has slept on them for over sixty nights.
pub proof fn weak_springs_are_unseen_at_first(plan: Plan, bad: BadMonth, viewed: Month) {
  require bad.quality.fault == :weak_springs
  require calendar.last_day(viewed) <= calendar.first_day(bad.month) + 60
  claim Books(Company(plan, bad), viewed) == Books(Company(plan), viewed)

  sold = company.sales_in(plan, bad.month)
  cohort.springs_are_sound_at_first(bad.month, sold, bad.quality, calendar.last_day(viewed))
}
