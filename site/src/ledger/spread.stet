// One date's triangle, with the readings of its chosen month.
import ../rules/arrivals { Arrivals }
import ../rules/books { Books }
import ../rules/calendar { Month, ReturnMonth }
import ../rules/excerpt { Excerpt }
import ../rules/triangle { Triangle }
import ./grid { Grid }
import ./readings { Across, Down, Expected }

pub view Spread(books: Books, edit picked: ReturnMonth?, bad_month: Month? = none) {
  live triangle = Triangle(books)
  live arrivals = Arrivals(books)
  live shown = Excerpt(books.month, false)
  live chosen = @shown.chosen(books, @triangle, @arrivals, @picked)

  <div class="spread">
    <div class="sheet triangle-sheet">
      <Grid
        books={books}
        triangle={@triangle}
        arrivals={@arrivals}
        shown={@shown}
        bad_month={bad_month}
        chosen={@chosen}
        on.choose={@picked = value}
      />
      <footer>
        <div class="key">
          <span>"Choose any month to read it."</span>
          <span><i class="swatch returns-ink"></i>"Real returns"</span>
          <span><i class="swatch dashed forecast-ink"></i><i>"Forecasts"</i></span>
          <span><i class="swatch striped sales-ink"></i>"Trials still running"</span>
        </div>
        <b class="agreement">
          "Rows total {@triangle.by_purchase_month.sum().with_commas()}. "
          "Columns total {@triangle.by_return_month.sum().with_commas()}."
        </b>
        if not @arrivals.rows.is_empty() {
          <b class="agreement-to-come forecast-ink">
            "Still to come: rows total {@arrivals.rows.sum(row => row.forecast.to_come).with_commas()}. "
            "Columns total {@arrivals.by_return_month.sum().with_commas()}."
          </b>
        }
      </footer>
    </div>
    <div class="readings" aria-live="polite">
      if @chosen <= books.month {
        <Down books={books} month={@chosen} bad_month={bad_month}/>
        <Across books={books} month={@chosen} schedule={@arrivals.row(@chosen)}/>
      } else {
        <Expected books={books} arrivals={@arrivals} month={@chosen}/>
      }
    </div>
  </div>
}
