// How the forecast of a month ago did. It's made again, from the books as they stood then.
import ./arrivals { Arrivals }
import ./books { Books }
import ./calendar { Month }
import ./company { Company }
import ./triangle { Triangle }

pub data CheckRow { bought: Month, expected: Int, came: Int }

// `left_out` counts the returns of the month's own buyers, who had no forecast.
pub data Check { rows: List<CheckRow>, left_out: Int }

pub fn Check.new(books: Books) -> Check {
  claim never panics
  claim terminates

  // What came, and what's left out, are the cells in this month's column of the triangle.
  spec cells = Triangle(books).cells
  claim every row in result.rows {
    row.bought < books.month and row.came == cells[row.bought][books.month]
  }

  claim result.left_out == cells[books.month][books.month]

  left_out = books.cohorts[books.month].returned_in(books.month)
  if books.month == 0 { return Check { rows: [], left_out } }
  rows = Arrivals(books.as_of(books.month - 1)).rows.map(row => CheckRow {
    bought: row.forecast.month,
    expected: row.counts[books.month],
    came: books.cohorts[row.forecast.month].returned_in(books.month),
  })

  Check { rows, left_out }
}

// There's a row for each month that had a forecast in the triangle of a month earlier, and it
// expects exactly what that row's cell showed.
pub proof fn it_expects_what_was_shown(company: Company, month: Month) {
  require month > 0

  spec shown = Arrivals(Books(company, month - 1))
  spec rows = Check(Books(company, month)).rows
  claim rows.size == shown.rows.size
  claim every i, row in rows {
    row.bought == shown.rows[i].forecast.month and shown.rows[i].cell(month) == row.expected
  }

  claim rows.sum(row => row.expected) == shown.by_return_month[month]

  books.earlier_books_are_recovered(company, month - 1, month)
  prove rows.map(row => row.expected) == shown.rows.map(row => row.counts[month])
}
