// One date's triangle, with the readings of its chosen month.
import ../rules/arrivals { Arrivals }
import ../rules/books { Books }
import ../rules/calendar { Month, ReturnMonth }
import ../rules/rate { Rate }
import ../rules/triangle { Triangle }
import ./grid { Grid }
import ./readings { Across, Down, Expected }

fn worst_month(books: Books, triangle: Triangle) -> Month {
  months = books.cohorts.map(cohort => cohort.month)
  headlines = books.cohorts.map(it => Rate.of(triangle.by_return_month[it.month], it.sold))
  months.max_by(month => headlines[month]?.rank() else 0)
    else panic("the books have at least one month")
}

pub view Spread(books: Books, edit picked: ReturnMonth?, bad_month: Month? = none) {
  live triangle = Triangle(books)
  live arrivals = Arrivals(books)

  // Until the reader picks a month that can be read, the worst headline so far is explained.
  live chosen: ReturnMonth = match @picked {
    some(month) if month <= books.month or @arrivals.expected_in(month) is not none => month
    else => worst_month(books, @triangle)
  }

  <div class="spread">
    <div class="sheet triangle-sheet">
      <Grid
        books={books}
        triangle={@triangle}
        arrivals={@arrivals}
        bad_month={bad_month}
        chosen={@chosen}
        on.choose={@picked = value}
      />
      <footer>
        <div class="key">
          <span>"Choose any month to read it."</span>
          <span><i class="swatch returns-ink"></i>"Real returns"</span>
          <span><i class="swatch dashed forecast-ink"></i><i>"Forecasts"</i></span>
          <span><i class="swatch striped sales-ink"></i>"Trials still running"</span>
        </div>
        <b class="agreement">
          "Rows total {@triangle.by_purchase_month.sum().with_commas()}. "
          "Columns total {@triangle.by_return_month.sum().with_commas()}."
        </b>
        if not @arrivals.rows.is_empty() {
          <b class="agreement-to-come forecast-ink">
            "Still to come: rows total {@arrivals.rows.sum(row => row.forecast.to_come).with_commas()}. "
            "Columns total {@arrivals.by_return_month.sum().with_commas()}."
          </b>
        }
      </footer>
    </div>
    <div class="readings" aria-live="polite">
      if @chosen <= books.month {
        <Down books={books} month={@chosen} bad_month={bad_month}/>
        <Across books={books} month={@chosen} schedule={@arrivals.row(@chosen)}/>
      } else {
        <Expected books={books} arrivals={@arrivals} month={@chosen}/>
      }
    </div>
  </div>
}
