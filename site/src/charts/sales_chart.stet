import ../rules/books { Books }
import ../rules/calendar { month_count }
import ../rules/cohort { max_sales }
import ../rules/company { Plan }
import ./plot { Plot }

// A month's bar is an outline until it has happened, and then striped until its trials are over.
// A month with no sales has no trials to wait for, so its bar counts as finished.
table Status | spoken: Str {
  planned    | "planned"
  incomplete | "incomplete"
  finished   | "complete"
}

fn status_of(books: Books, month: calendar.Month) -> Status {
  cohort = books.cohorts.get(month) else return :planned
  if cohort.is_incomplete(books.today()) { :incomplete } else { :finished }
}

pub view SalesChart(plan: Plan, books: Books, children: view()) {
  <Plot top={max_sales} ticks={[0, 2500, 5000]}>
    for month in 0..month_count {
      sold = company.sales_in(plan, month)
      status = status_of(books, month)
      <div
        class="sales-bar {status.name}"
        class.striped={status == :incomplete}
        role="img"
        aria-label="{calendar.name_and_year(month)}: {sold.with_commas()}, {status.spoken}"
        style.left="{plot.middle_of(month)}%"
        style.height="{plot.height_of(F64(sold), max_sales)}%"
      ></div>
    }
    children()
  </Plot>
}
