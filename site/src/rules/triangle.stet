// The returns in the books, with a row for each purchase month and a column for each return month.
import ./books { Books }
import ./calendar { Month }
import ./cohort { Cohort }

pub type Triangle {
  pub readonly cells: List<List<Int>>,
  pub readonly by_purchase_month: List<Int>,
  pub readonly by_return_month: List<Int>,
}
  claim @cells.size == @by_purchase_month.size == @by_return_month.size
  claim every row in @cells { row.size == @cells.size }
  // Nothing comes back in a month before it was bought.
  claim every bought, row in @cells {
    every returned in 0..bought { row[returned] == 0 }
  }
  // Each total is the sum of its row or its column, and the two kinds agree exactly.
  claim every bought, row in @cells { @by_purchase_month[bought] == row.sum() }
  claim every returned, total in @by_return_month { total == @cells.sum(row => row[returned]) }
  claim @by_purchase_month.sum() == @by_return_month.sum()

pub fn Triangle.new(books: Books) -> Triangle {
  claim never panics
  claim terminates
  claim result.cells.size == books.month + 1

  // Each return in the books is counted once, under its own two months.
  claim every bought, cohort in books.cohorts {
    result.by_purchase_month[bought] == cohort.returns.size and every returned in 0..=books.month {
      result.cells[bought][returned] == cohort.returned_in(returned)
    }
  }

  // The columns' totals are the very counts that the headline divides.
  claim every month, total in result.by_return_month { total == books.returned_in(month) }

  cells = books.cohorts.map(cohort => row_of(cohort, books.month))
  Triangle {
    by_purchase_month: cells.map(row => row.sum()),
    by_return_month: column_totals(cells, cells.size),
    cells,
  }
}

pub fn column_totals(rows: [List<Int>], width: Size) -> List<Int> {
  require every row in rows { row.size == width }
  proved require rows.size <= calendar.month_count
  proved require every row in rows {
    every count in row { 0 <= count <= cohort.max_sales }
  }

  claim result.size == width
  claim every column, total in result { total == rows.sum(row => row[column]) }
  claim result.sum() == rows.sum(row => row.sum())

  var totals = List<Int>()
  for column in 0..width {
    invariant totals.sum() == rows.sum(row => row[..column].sum())

    totals.push(rows.sum(row => row[column]))
  }

  totals
}

fn row_of(cohort: Cohort, latest: Month) -> List<Int> {
  claim result.size == latest + 1
  claim every month, count in result { count == cohort.returned_in(month) }
  claim result.sum() == cohort.returns.count(it => it.day <= calendar.last_day(latest))

  var row = List<Int>()
  for month in 0..latest + 1 {
    invariant row.sum()
      == if month == 0 {
        0
      } else {
        cohort.returns.count(it => it.day <= calendar.last_day(month - 1))
      }

    row.push(cohort.returned_in(month))
  }

  row
}
