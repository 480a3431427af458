// The triangle, as a heat map. Each margin divides its totals by the same sales.
import ../rules/arrivals { Arrivals, Schedule }
import ../rules/books { Books }
import ../rules/calendar { Month, ReturnMonth, return_month_count }
import ../rules/cohort { Cohort }
import ../rules/excerpt { Excerpt }
import ../rules/measures
import ../rules/rate { Rate }
import ../rules/triangle { Triangle }

// A cell with this many returns has the strongest color.
const fullest_cell = 260

fn strength(count: Int) -> Int { min(count * 100 / fullest_cell, 100) }

pub view Grid(
  books: Books,
  triangle: Triangle,
  arrivals: Arrivals,
  shown: Excerpt,
  bad_month: Month?,
  chosen: ReturnMonth,
  on.choose: ReturnMonth,
) {
  <table
    class="triangle"
    class.recent={not shown.is_whole()}
    class.looking-ahead={chosen > books.month}
    aria-label="Returns by purchase month and return month"
  >
    <thead>
      <tr class="titles">
        <td></td>
        <th colspan={shown.last_column() + 1 - shown.first} scope="colgroup">"Sent back in →"</th>
        <td colspan="4"></td>
      </tr>
      <tr>
        <th class="label" scope="col">"Bought in ↓"</th>
        for month in shown.first..=shown.last_column() {
          is_coming = arrivals.expected_in(month) is not none
          <th scope="col" class="month" class.in-column={month == chosen}>
            // The rows' buttons choose the months in the books, so Tab stops only on coming ones.
            <button
              class="plain"
              tabindex={if is_coming { 0 } else { -1 }}
              aria-label="{if is_coming { "Expected" } else { "Sent" }} back in {calendar.name_and_year(month)}"
              aria-pressed={month == chosen}
              disabled={month > books.month and not is_coming}
              on.click={on.choose(month)}
            >
              "{calendar.short_name(month)} " <small>"’{calendar.year(month) % 100}"</small>
            </button>
          </th>
        }
        <th class="total" scope="col">"Back"</th>
        <th class="to-come" scope="col">"To come"</th>
        <th class="sold" scope="col">"Sold"</th>
        <th class="rate" scope="col">"Rate"</th>
      </tr>
    </thead>
    <tbody>
      <Earlier
        counts={shown.earlier(triangle)}
        shown={shown}
        chosen={chosen}
        on.choose={on.choose(value)}
      />
      for bought in shown.first..=shown.last_row {
        is_chosen = bought == chosen and chosen <= books.month
        is_bad = bought == bad_month and bought <= books.month and books.cohorts[bought].sold > 0
        <tr class.in-row={is_chosen} class.spoiled={is_bad}>
          <th scope="row" class="label">
            <button
              class="plain"
              aria-label="Bought in {calendar.name_and_year(bought)}{if is_bad { ", the bad month" } else { "" }}"
              aria-pressed={is_chosen}
              disabled={bought > books.month}
              on.click={on.choose(bought)}
            >
              "{calendar.short_name(bought)} ’{calendar.year(bought) % 100}"
              if is_bad { <small>" bad month"</small> }
            </button>
          </th>
          if books.cohorts.get(bought) is some(cohort) {
            <Row
              cohort={cohort}
              triangle={triangle}
              schedule={arrivals.row(bought)}
              is_incomplete={cohort.is_incomplete(books.today())}
              shown={shown}
              chosen={chosen}
              on.choose={on.choose(value)}
            />
          } else {
            for month in shown.first..=shown.last_column() {
              <td class.in-column={month == chosen}></td>
            }
            <td colspan="4"></td>
          }
        </tr>
      }
    </tbody>
    <ColumnTotals
      books={books}
      triangle={triangle}
      arrivals={arrivals}
      shown={shown}
      chosen={chosen}
    />
  </table>
}

// The returns that the columns have from rows that aren't on screen, if there are any.
view Earlier(counts: [Int], shown: Excerpt, chosen: ReturnMonth, on.choose: ReturnMonth) {
  if counts.sum() == 0 { return }
  <tr class="earlier">
    <th scope="row" class="label" aria-label="Bought before {calendar.name_and_year(shown.first)}">
      "Earlier"
    </th>
    for month in shown.first..=shown.last_column() {
      if month <= calendar.last_trial_month(shown.first - 1) {
        <Cell
          count={counts[month - shown.first]}
          bought="before {calendar.name(shown.first)}"
          month={month}
          is_chosen={month == chosen}
          on.choose={on.choose(month)}
        />
      } else {
        <td class.in-column={month == chosen}></td>
      }
    }
    <td class="total">{counts.sum()}</td>
    <td colspan="3"></td>
  </tr>
}

view Cell(count: Int, bought: Str, month: ReturnMonth, is_chosen: Bool, on.choose) {
  <td
    class="cell"
    class.zero={count == 0}
    class.strong={count * 5 > fullest_cell * 4}
    class.in-column={is_chosen}
    style.--strength="{strength(count)}%"
    data-tip="{count} bought {bought} came back in {calendar.name(month)}"
  >
    // This is a shortcut for a pointer. The keyboard has the rows' buttons.
    <span role="presentation" on.click={on.choose()}><span class="figure">{count}</span></span>
  </td>
}

view Row(
  cohort: Cohort,
  triangle: Triangle,
  schedule: Schedule?,
  is_incomplete: Bool,
  shown: Excerpt,
  chosen: ReturnMonth,
  on.choose: ReturnMonth,
) {
  live total = triangle.by_purchase_month[cohort.month]

  for month in shown.first..=shown.last_column() {
    has_trials = cohort.month <= month <= calendar.last_trial_month(cohort.month)
    if has_trials and triangle.cells[cohort.month].get(month) is some(count) {
      <Cell
        count={count}
        bought="in {calendar.name(cohort.month)}"
        month={month}
        is_chosen={month == chosen}
        on.choose={on.choose(month)}
      />
    } else if schedule?.cell(month) is some(count) {
      words = "Forecast: {count} bought in {calendar.name(cohort.month)} to come back in {calendar.name(month)}"
      <td
        class="coming"
        class.in-column={month == chosen}
        style.--strength="{strength(count)}%"
        aria-label={words}
        data-tip={words}
      >
        <span role="presentation" on.click={on.choose(month)}>
          <span class="figure">{count}</span>
        </span>
      </td>
    } else {
      is_open = is_incomplete and has_trials
      <td class.open={is_open} class.striped={is_open} class.in-column={month == chosen}></td>
    }
  }
  <td class="total">{@total}</td>
  <td class="to-come">{figure(schedule?.forecast.to_come)}</td>
  <td class="sold">{cohort.sold.with_commas()}</td>
  <td class="rate" class.incomplete={is_incomplete}>
    <b>{Rate.of(@total, cohort.sold)?.label() else "–"}</b>
    if is_incomplete {
      <small>" " <i class="swatch striped sales-ink"></i>"incomplete"</small>
    }
  </td>
}

fn figure(total: Int?) -> Text { total.map(count => "{count}") else "" }

view ColumnTotals(
  books: Books,
  triangle: Triangle,
  arrivals: Arrivals,
  shown: Excerpt,
  chosen: ReturnMonth,
) {
  live headlines = books.cohorts.map(cohort => measures.headline(books, cohort.month))

  <tfoot>
    <Margin
      class="totals"
      label="Back"
      shown={shown}
      chosen={chosen}
      texts={triangle.by_return_month.map(total => "{total}")}
    />
    <Margin
      class="totals-to-come"
      label="To come"
      shown={shown}
      chosen={chosen}
      texts={List.filled_by(return_month_count, month => figure(arrivals.expected_in(month)))}
    />
    <Margin
      class="sales"
      label="Sold"
      shown={shown}
      chosen={chosen}
      texts={books.cohorts.map(cohort => cohort.sold.with_commas())}
    />
    <Margin
      class="headlines"
      label="Headline"
      shown={shown}
      chosen={chosen}
      texts={@headlines.map(whole_percent)}
    />
  </tfoot>
}

fn whole_percent(headline: Rate?) -> Text {
  rate = headline else return "–"
  "{rate.percent().round().to_fixed(0)}%"
}

view Margin(label: Str, texts: [Text], shown: Excerpt, chosen: ReturnMonth, ...tr) {
  <tr ...>
    <th scope="row" class="label">{label}</th>
    for month in shown.first..=shown.last_column() {
      <td class.in-column={month == chosen}><span>{texts.get(month) else ""}</span></td>
    }
    <td colspan="4"></td>
  </tr>
}
