// The second chapter, which opens the books on any date that the reader chooses.
import ../date_slider { DateSlider }
import ../rules/arrivals { Arrivals }
import ../rules/books { Books }
import ../rules/calendar { Month, ReturnMonth }
import ../rules/triangle { Triangle }
import ../sales_controls { Shapes }
import ../sketch
import ./grid { Grid }
import ./hindsight { Hindsight }
import ./outlook { Outlook }
import ./readings { Across, Down, Expected }

var viewed: Month = calendar.last_month
var picked: ReturnMonth? = none

live books = Books(sketch.company, @viewed)
live triangle = Triangle(@books)
live arrivals = Arrivals(@books)

// Until the reader picks a month that can be read, the worst headline so far is explained.
live chosen: ReturnMonth = if @picked is some(month) and can_be_read(month) {
  month
} else {
  worst_month()
}

fn can_be_read(month: ReturnMonth) -> Bool {
  month <= @viewed or @arrivals.expected_in(month) is not none
}

fn worst_month() -> Month {
  months = @books.cohorts.map(cohort => cohort.month)
  months.max_by(month => sketch.headlines[month]?.rank() else 0)
    else panic("the books have at least one month")
}

pub view Ledger() {
  <section id="ledger" class="chapter">
    <div class="prose">
      <p class="kicker">"Why it happens"</p>
      <h2>"Every return has two dates"</h2>
      <p>
        "Give each purchase month a row and each return month a column. Nothing comes back before "
        "it's bought, so the returns fill a triangle. The headline reads "
        <b class="returns-ink">"down a column"</b>
        ", which is mostly earlier months' buyers. While sales climb, those months are small. When "
        "growth stops they catch up, and the headline jumps. The true rate reads "
        <b>"along a row"</b>
        "."
      </p>
    </div>
    <div class="controls">
      <DateSlider label="Date of the books" month={@viewed} on.choose={@viewed = value}/>
      <div class="wide-only"><Shapes/></div>
    </div>
    <div class="spread">
      <div class="sheet triangle-sheet">
        <Grid
          books={@books}
          triangle={@triangle}
          arrivals={@arrivals}
          chosen={@chosen}
          on.choose={@picked = value}
        />
        <footer>
          <div class="key">
            <span>"Choose any month to read it."</span>
            <span><i class="swatch returns-ink"></i>"Real returns"</span>
            <span><i class="swatch dashed forecast-ink"></i><i>"Forecasts"</i></span>
            <span><i class="swatch striped sales-ink"></i>"Trials still running"</span>
          </div>
          <b id="agreement">
            "Rows total {@triangle.by_purchase_month.sum().with_commas()}. "
            "Columns total {@triangle.by_return_month.sum().with_commas()}."
          </b>
          if not @arrivals.rows.is_empty() {
            <b class="agreement-to-come forecast-ink">
              "Still to come: rows total {@arrivals.rows.sum(row => row.forecast.to_come).with_commas()}. "
              "Columns total {@arrivals.by_return_month.sum().with_commas()}."
            </b>
          }
        </footer>
      </div>
      <div class="readings" aria-live="polite">
        if @chosen <= @viewed {
          <Down books={@books} month={@chosen}/>
          <Across books={@books} month={@chosen} schedule={@arrivals.row(@chosen)}/>
        } else {
          <Expected books={@books} arrivals={@arrivals} month={@chosen}/>
        }
      </div>
    </div>
    <Outlook books={@books}/>
    <Hindsight books={@books}/>
  </section>
}
