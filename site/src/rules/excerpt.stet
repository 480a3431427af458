// The part of the triangle that's on screen. It only picks from the whole triangle and its
// forecasts, which are worked out without it.
import ./arrivals { Arrivals }
import ./books { Books }
import ./calendar { Month, ReturnMonth }
import ./rate { Rate }
import ./triangle { Triangle }

const recent_months = 6

// The rows from `first` to `last_row`, and the columns from `first` until those rows' trials end.
pub type Excerpt { pub readonly first: Month, pub readonly last_row: Month }
  claim @first <= @last_row

pub fn Excerpt.new(viewed: Month, is_recent_only: Bool) -> Excerpt {
  claim (result.first, result.last_row, result.last_column())
    == if not is_recent_only {
      (0, 17, 21)
    } else if viewed < 5 {
      (0, 5, 9)
    } else {
      (viewed - 5, viewed, viewed + 4)
    }

  // The month being viewed is never left out.
  claim result.has_row(viewed)

  if not is_recent_only { return Excerpt { first: 0, last_row: calendar.last_month } }
  first = max(viewed + 1 - recent_months, 0)
  Excerpt { first, last_row: first + recent_months - 1 }
}

pub fn Excerpt.last_column(self) -> ReturnMonth { calendar.last_trial_month(@last_row) }

pub fn Excerpt.is_whole(self) -> Bool { @first == 0 and @last_row == calendar.last_month }

fn Excerpt.has_row(self, month: Month) -> Bool { @first <= month <= @last_row }

// For each column on screen that's in the books, its returns from the rows that aren't on screen.
// Without these the rows and the columns wouldn't agree.
pub fn Excerpt.earlier(self, triangle: Triangle) -> List<Int> {
  require @first < triangle.cells.size
  claim result.size == triangle.cells.size - @first

  // With them, the cells on screen in each column add up to the total that it has anyway.
  claim every i, count in result {
    count + triangle.cells[@first..].sum(row => row[@first + i])
      == triangle.by_return_month[@first + i]
  }

  List.filled_by(triangle.cells.size - @first, i => {
    triangle.cells[..@first].sum(row => row[@first + i])
  })
}

// The columns on screen before `end` hold their earlier returns, and parts of the rows on screen.
proof fn columns_add_up(shown: Excerpt, triangle: Triangle, end: Int) {
  require shown.first < triangle.cells.size and shown.first <= end <= triangle.cells.size
  claim triangle.by_return_month[shown.first..end].sum()
    == shown.earlier(triangle)[..end - shown.first].sum()
      + triangle.cells[shown.first..].sum(row => row[shown.first..end].sum())

  if end > shown.first { columns_add_up(shown, triangle, end - 1) }
}

// What the real returns' totals on screen come to.
pub data Totals { by_row: Int, by_column: Int }

pub fn Excerpt.totals(self, triangle: Triangle) -> Totals {
  require @first < triangle.cells.size <= @last_row + 1
  claim result.by_row == @earlier(triangle).sum() + triangle.by_purchase_month[@first..].sum()
  claim result.by_column == triangle.by_return_month[@first..].sum()

  // However many months are left out, the two agree exactly.
  claim result.by_row == result.by_column

  spec rows = triangle.cells[@first..]
  proof columns_add_up(self, triangle, triangle.cells.size)
  prove every row in rows { row[..@first].sum() == 0 }
  prove every row in rows { row[@first..triangle.cells.size].sum() == row.sum() }
  prove rows.sum(row => row.sum()) == triangle.by_purchase_month[@first..].sum()
  Totals {
    by_row: @earlier(triangle).sum() + triangle.by_purchase_month[@first..].sum(),
    by_column: triangle.by_return_month[@first..].sum(),
  }
}

// Every forecast is on screen, so those on screen have the whole triangle's totals to come.
pub proof fn no_forecast_is_hidden(books: Books, is_recent_only: Bool, month: ReturnMonth) {
  spec shown = Excerpt(books.month, is_recent_only)
  claim every row in Arrivals(books).rows {
    shown.first <= row.forecast.month <= shown.last_row
      and (row.cell(month) is none or shown.first <= month <= shown.last_column())
  }
}

// The month with the worst headline on screen, or the one being viewed if none has a headline.
fn Excerpt.worst_month(self, books: Books, triangle: Triangle) -> Month {
  require @has_row(books.month) and triangle.cells.size == books.month + 1
  claim is_worst_from(@first, result, books, triangle)

  headlines = books.cohorts[@first..]
    .filter(it => it.sold > 0)
    .map(it => (it.month, Rate { returns: triangle.by_return_month[it.month], sales: it.sold }))
  (month, worst) = headlines.max_by(it => it.1.rank()) else return books.month
  prove every it in headlines { it.1.returns * worst.sales <= worst.returns * it.1.sales } by {
    rate.ranks_are_exact(it.1, worst)
  }

  month
}

spec fn is_worst_from(first: Month, worst: Int, books: Books, triangle: Triangle) -> Bool {
  (cohorts, totals) = (books.cohorts, triangle.by_return_month)
  if every month in first..=books.month { cohorts[month].sold == 0 } { return worst == books.month }

  first <= worst <= books.month and cohorts[worst].sold > 0 and every month in first..=books.month {
    cohorts[month].sold == 0
      or totals[month] * cohorts[worst].sold <= totals[worst] * cohorts[month].sold
  }
}

// The month to explain, which is the reader's own if it's on screen and has something to read.
pub fn Excerpt.chosen(
  self,
  books: Books,
  triangle: Triangle,
  arrivals: Arrivals,
  picked: ReturnMonth?,
) -> ReturnMonth {
  require @has_row(books.month) and triangle.cells.size == books.month + 1
  claim match picked {
    some(month)
      if @first <= month <= @last_row + 4
        and (month <= books.month or arrivals.expected_in(month) is not none) => result == month
    else => is_worst_from(@first, result, books, triangle)
  }

  // The panels never explain a month that can't be seen.
  claim @first <= result <= @last_column()

  if picked is some(month) and @first <= month <= @last_column() {
    if month <= books.month or arrivals.expected_in(month) is not none { return month }
  }

  @worst_month(books, triangle)
}
