// The panels beside the triangle. A month that's in the books has two, and a coming month has one.
import ../rules/arrivals { Arrivals, Schedule }
import ../rules/books { Books }
import ../rules/calendar { Month, ReturnMonth, return_month_count }
import ../rules/measures
import ../rules/quality { usual_percent }
import ../rules/rate { Rate }

fn judgment(headline: Rate?) -> Text {
  rate = headline else return "With no sales to divide by, there's no headline."
  if rate.is_above(usual_percent + 1) {
    "The earlier months' returns are too many for this month's sales, so the rate looks too high."
  } else if rate.is_above(usual_percent - 1) {
    "The earlier months' returns happen to match this month's sales, so the rate is about right."
  } else {
    "Most of this month's own returns come later, and earlier months' are too few to make up for "
      + "them, so the rate looks too low."
  }
}

view Division(returns: Int, sales: Int) {
  <p class="division">
    <span class="returns-ink">{returns}</span>
    " ÷ "
    <span class="sales-ink">{sales.with_commas()}</span>
    if Rate.of(returns, sales) is some(rate) { " = {rate.label()}" }
  </p>
}

pub view Down(books: Books, month: Month, bad_month: Month?) {
  live spoiled = books.cohorts.first_where(it => it.month == bad_month)?.returned_in(month) else 0

  <section class="down sheet">
    <h3 class="returns-ink">"↓ Sent back in {calendar.name_and_year(month)}"</h3>
    <Division returns={books.returned_in(month)} sales={books.cohorts[month].sold}/>
    <ul>
      for cohort in books.cohorts key cohort.month {
        count = cohort.returned_in(month)
        if count == 0 { continue }
        <li>
          <b>{count}</b>
          " of the {cohort.sold.with_commas()} sold in {calendar.name(cohort.month)}"
        </li>
      }
    </ul>
    <p class="moral">
      // The usual judgment supposes that every mattress is sound.
      if @spoiled > 0 {
        "{@spoiled} of these {if @spoiled == 1 { "was" } else { "were" }} bought in the bad month."
      } else {
        {judgment(measures.headline(books, month))}
      }
    </p>
  </section>
}

pub view Across(books: Books, month: Month, schedule: Schedule?) {
  live cohort = books.cohorts[month]
  live nights_left = calendar.last_trial_day(month) - books.today()

  <section class="across sheet">
    <h3>"→ Bought in {calendar.name_and_year(month)}"</h3>
    <Division returns={@cohort.returns.size} sales={@cohort.sold}/>
    <ul>
      for later in month..=books.month {
        count = @cohort.returned_in(later)
        if count > 0 {
          <li><b>{count}</b>" came back in {calendar.name(later)}"</li>
        }
      }
      for later in 0..return_month_count {
        count = schedule?.cell(later) else continue
        <li class="foreseen"><b>{count}</b>" forecast for {calendar.name(later)}"</li>
      }
    </ul>
    <p class="moral">
      if @cohort.sold == 0 {
        "Nobody bought one, so nobody can send one back."
      } else if @cohort.is_incomplete(books.today()) {
        <i class="swatch striped sales-ink"></i>
        "Incomplete. The last trial has {@nights_left} nights to run, so this can still rise."
      } else {
        "Every trial has ended, so this is the month's true rate."
      }
    </p>
  </section>
}

pub view Expected(books: Books, arrivals: Arrivals, month: ReturnMonth) {
  <section class="expected sheet">
    <h3 class="forecast-ink">"Expected back in {calendar.name_and_year(month)}"</h3>
    <p class="sum">
      <span class="forecast-ink">{arrivals.by_return_month[month].with_commas()}</span>" forecast"
    </p>
    <ul>
      for row in arrivals.rows key row.forecast.month {
        count = row.cell(month) else continue
        <li class="foreseen">
          <b>{count}</b>
          " of the {row.forecast.sold.with_commas()} sold in {calendar.name(row.forecast.month)}"
        </li>
      }
    </ul>
    <p class="moral">"This counts only mattresses sold by {calendar.closing_date(books.month)}."</p>
  </section>
}
