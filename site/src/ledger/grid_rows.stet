// What each row of the triangle holds, for grid.stet to draw.
import ../rules/arrivals { Arrivals }
import ../rules/books { Books }
import ../rules/calendar { Month, return_month_count }
import ../rules/excerpt { Excerpt }
import ../rules/measures
import ../rules/rate { Rate }
import ../rules/triangle { Triangle }

// A cell is open while its trials are running, if there's no forecast yet.
pub type Content = blank | open | returns(Int) | forecast(Int)

// A row has a cell for every return month, whether or not that's on screen.
pub type Contents = List<Content> where it.size == return_month_count

const blank_cells: Contents = List.filled(return_month_count, Content.blank)

pub data MonthTotals { returned: Int, to_come: Int?, sold: Int, is_incomplete: Bool }

// A month that isn't in the books yet has only blank cells, and no totals.
pub data MonthRow { key bought: Month, is_bad: Bool, cells: Contents, totals: MonthTotals? }

pub fn MonthRow.new(
  bought: Month,
  books: Books,
  triangle: Triangle,
  arrivals: Arrivals,
  bad_month: Month?,
) -> MonthRow {
  cohort = books.cohorts.get(bought)
    else return MonthRow { bought, is_bad: false, cells: blank_cells, totals: none }
  schedule = arrivals.row(bought)
  is_incomplete = cohort.is_incomplete(books.today())
  var cells = blank_cells
  for month in bought..=calendar.last_trial_month(bought) {
    if triangle.cells[bought].get(month) is some(count) {
      cells[month] = :returns(count)
    } else if schedule?.cell(month) is some(count) {
      cells[month] = :forecast(count)
    } else if is_incomplete {
      cells[month] = :open
    }
  }

  totals = MonthTotals {
    returned: triangle.by_purchase_month[bought],
    to_come: schedule?.forecast.to_come,
    sold: cohort.sold,
    is_incomplete,
  }

  MonthRow { bought, is_bad: bought == bad_month and cohort.sold > 0, cells, totals }
}

pub fn MonthRow.is_in_books(self) -> Bool { @totals is not none }

// The returns that the columns on screen have from rows that aren't.
pub data EarlierRow { before: Month, cells: Contents, total: Int }

// This is none if there are no such returns.
pub fn EarlierRow.of(shown: Excerpt, triangle: Triangle) -> EarlierRow? {
  counts = shown.earlier(triangle)
  total = counts.sum()
  if total == 0 { return none }
  var cells = blank_cells
  for month in shown.first..=calendar.last_trial_month(shown.first - 1) {
    cells[month] = :returns(counts[month - shown.first])
  }

  EarlierRow { before: shown.first, cells, total }
}

// A row under the columns. `texts` begins with the first return month, and may stop early.
pub data FootRow { key label: Text, class: Literal, texts: List<Text> }

pub fn foot_rows(books: Books, triangle: Triangle, arrivals: Arrivals) -> List<FootRow> {
  returned = triangle.by_return_month.map(total => "{total}")
  to_come = List.filled_by(return_month_count, month => figure(arrivals.expected_in(month)))
  sold = books.cohorts.map(cohort => cohort.sold.with_commas())
  headlines = books.cohorts.map(cohort => whole_percent(measures.headline(books, cohort.month)))
  [
    FootRow { label: "Back", class: "totals", texts: returned },
    FootRow { label: "To come", class: "totals-to-come", texts: to_come },
    FootRow { label: "Sold", class: "sales", texts: sold },
    FootRow { label: "Headline", class: "headlines", texts: headlines },
  ]
}

pub fn figure(total: Int?) -> Text { total.map(count => "{count}") else "" }

fn whole_percent(headline: Rate?) -> Text {
  rate = headline else return "–"
  "{rate.percent().round().to_fixed(0)}%"
}
