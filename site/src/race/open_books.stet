// The second chapter's triangle, panels and check, for the company that has the bad month.
import icons { Icon }
import ../ledger/hindsight { Hindsight }
import ../ledger/spread { Spread }
import ../rules/calendar { ReturnMonth }
import ./batch

pub view OpenBooks() {
  var is_open = false
  var picked: ReturnMonth? = none
  var is_recent_only = false

  <div id="race-books">
    <header>
      <button aria-expanded={@is_open} on.click={@is_open = not @is_open}>
        "Open the books"
        <Icon name={if @is_open { icons.chevron_up } else { icons.chevron_down }}/>
      </button>
      // The race's slider may have been scrolled out of sight.
      if @is_open { <b>"As of {calendar.closing_date(batch.viewed)}"</b> }
    </header>
    if @is_open {
      <Spread
        books={batch.books}
        bad_month={batch.month}
        picked={edit @picked}
        is_recent_only={edit @is_recent_only}
      />
      <Hindsight books={batch.books}/>
    }
  </div>
}
