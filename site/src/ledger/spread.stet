// One date's triangle, with the panels that explain its chosen month.
import ../rules/arrivals { Arrivals }
import ../rules/books { Books }
import ../rules/calendar { Month, ReturnMonth }
import ../rules/excerpt { Excerpt }
import ../rules/triangle { Triangle }
import ./grid { Grid }
import ./grid_rows { EarlierRow }
import ./panels { Across, Down, Expected }

pub view Spread(
  books: Books,
  edit picked: ReturnMonth?,
  edit is_recent_only: Bool,
  bad_month: Month? = none,
) {
  live triangle = Triangle(books)
  live arrivals = Arrivals(books)
  live shown = Excerpt(books.month, @is_recent_only)
  live chosen = @shown.chosen(books, @triangle, @arrivals, @picked)
  live earlier = EarlierRow.of(@shown, @triangle)
  live totals = @shown.totals(@triangle)

  <div class="spread">
    <div class="sheet triangle-sheet">
      <label class="recent-switch">
        <input
          type="checkbox"
          role="switch"
          checked={edit @is_recent_only}
          on.keydown.enter={@is_recent_only = not @is_recent_only}
        />
        "Last six months"
      </label>
      <Grid
        books={books}
        triangle={@triangle}
        arrivals={@arrivals}
        shown={@shown}
        earlier={@earlier}
        bad_month={bad_month}
        chosen={@chosen}
        on.choose={@picked = value}
      />
      <footer>
        <div class="key">
          <span>"Choose any month to read it."</span>
          <span><i class="swatch returns-ink"></i>"Real returns"</span>
          <span><i class="swatch dashed forecast-ink"></i><i>"Forecasts"</i></span>
          <span><i class="swatch striped sales-ink"></i>"Trials still running"</span>
        </div>
        if @earlier is not none {
          <div class="key">
            <span>"“Earlier” is what came back in these months from older sales."</span>
          </div>
        }
        <b class="agreement">
          "Rows total {@totals.by_row.with_commas()}. "
          "Columns total {@totals.by_column.with_commas()}."
        </b>
        if not @arrivals.rows.is_empty() {
          <b class="agreement-to-come forecast-ink">
            "Still to come: rows total {@arrivals.rows.sum(row => row.forecast.to_come).with_commas()}. "
            "Columns total {@arrivals.by_return_month.sum().with_commas()}."
          </b>
        }
      </footer>
    </div>
    <div class="panels" aria-live="polite">
      if @chosen <= books.month {
        <Down books={books} month={@chosen} bad_month={bad_month}/>
        <Across books={books} month={@chosen} schedule={@arrivals.row(@chosen)}/>
      } else {
        <Expected books={books} arrivals={@arrivals} month={@chosen}/>
      }
    </div>
  </div>
}
