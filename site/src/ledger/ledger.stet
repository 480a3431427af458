// The second chapter, which opens the books on any date that the reader chooses.
import ../date_slider { DateSlider }
import ../rules/books { Books }
import ../rules/calendar { Month, ReturnMonth }
import ../sales_controls { Shapes }
import ../sketch
import ./hindsight { Hindsight }
import ./outlook { Outlook }
import ./spread { Spread }

var viewed: Month = calendar.last_month
var picked: ReturnMonth? = none
var is_recent_only = false

live books = Books(sketch.company, @viewed)

pub view Ledger() {
  <section id="ledger" class="chapter">
    <div class="prose">
      <p class="kicker">"Why it happens"</p>
      <h2>"Every return has two dates"</h2>
      <p>
        "Give each purchase month a row and each return month a column. Nothing comes back before "
        "it's bought, so the returns fill a triangle. The headline reads "
        <b class="returns-ink">"down a column"</b>
        ", which is mostly earlier months' buyers. While sales climb, those months are small. When "
        "growth stops they catch up, and the headline jumps. The true rate reads "
        <b>"along a row"</b>
        "."
      </p>
    </div>
    <div class="controls">
      <DateSlider label="Date of the books" month={@viewed} on.choose={@viewed = value}/>
      <div class="wide-only"><Shapes/></div>
    </div>
    <Spread books={@books} picked={edit @picked} is_recent_only={edit @is_recent_only}/>
    <Outlook books={@books}/>
    <Hindsight books={@books}/>
  </section>
}
