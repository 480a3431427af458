// The triangle, as a heat map. Each margin divides its totals by the same sales.
import ../rules/arrivals { Arrivals }
import ../rules/books { Books }
import ../rules/calendar { Month, ReturnMonth }
import ../rules/excerpt { Excerpt }
import ../rules/rate { Rate }
import ../rules/triangle { Triangle }
import ./grid_rows { Contents, EarlierRow, FootRow, MonthRow, MonthTotals }

// A cell with this many returns has the strongest color.
const fullest_cell = 260

// A return month that's on screen.
data Column { key month: ReturnMonth, is_chosen: Bool }

fn columns_of(shown: Excerpt, chosen: ReturnMonth) -> List<Column> {
  var columns = List<Column>()
  for month in shown.first..=shown.last_column() {
    columns.push(Column { month, is_chosen: month == chosen })
  }

  columns
}

pub view Grid(
  books: Books,
  triangle: Triangle,
  arrivals: Arrivals,
  shown: Excerpt,
  earlier: EarlierRow?,
  bad_month: Month?,
  chosen: ReturnMonth,
  on.choose: ReturnMonth,
) {
  live columns = columns_of(shown, chosen)

  <table
    class="triangle"
    class.recent={not shown.is_whole()}
    class.looking-ahead={chosen > books.month}
    aria-label="Returns by purchase month and return month"
  >
    <Head columns={@columns} viewed={books.month} arrivals={arrivals} on.choose={on.choose(value)}/>
    <tbody>
      if earlier is some(row) {
        <Earlier row={row} columns={@columns} on.choose={on.choose(value)}/>
      }
      for bought in shown.first..=shown.last_row {
        <PurchaseMonth
          row={MonthRow(bought, books, triangle, arrivals, bad_month)}
          columns={@columns}
          is_chosen={bought == chosen and bought <= books.month}
          on.choose={on.choose(value)}
        />
      }
    </tbody>
    <tfoot>
      for row in grid_rows.foot_rows(books, triangle, arrivals) {
        <ColumnTotals row={row} columns={@columns}/>
      }
    </tfoot>
  </table>
}

view Head(columns: [Column], viewed: Month, arrivals: Arrivals, on.choose: ReturnMonth) {
  <thead>
    <tr class="titles">
      <td></td>
      <th colspan={columns.size} scope="colgroup">"Sent back in →"</th>
      <td colspan="4"></td>
    </tr>
    <tr>
      <th class="label" scope="col">"Bought in ↓"</th>
      for column in columns {
        <ColumnHeading
          column={column}
          is_in_books={column.month <= viewed}
          is_coming={arrivals.expected_in(column.month) is not none}
          on.choose={on.choose(column.month)}
        />
      }
      <th class="total" scope="col">"Back"</th>
      <th class="to-come" scope="col">"To come"</th>
      <th class="sold" scope="col">"Sold"</th>
      <th class="rate" scope="col">"Rate"</th>
    </tr>
  </thead>
}

view ColumnHeading(column: Column, is_in_books: Bool, is_coming: Bool, on.choose) {
  live month = column.month

  <th scope="col" class="month" class.in-column={column.is_chosen}>
    // The rows' buttons choose the months in the books, so Tab stops only on coming ones.
    <button
      class="plain"
      tabindex={if is_coming { 0 } else { -1 }}
      aria-label="{if is_coming { "Expected" } else { "Sent" }} back in {calendar.name_and_year(@month)}"
      aria-pressed={column.is_chosen}
      disabled={not is_in_books and not is_coming}
      on.click={on.choose()}
    >
      "{calendar.short_name(@month)} " <small>"’{calendar.year(@month) % 100}"</small>
    </button>
  </th>
}

view RowHeading(row: MonthRow, is_chosen: Bool, on.choose) {
  <th scope="row" class="label">
    <button
      class="plain"
      aria-label="Bought in {calendar.name_and_year(row.bought)}{if row.is_bad { ", the bad month" } else { "" }}"
      aria-pressed={is_chosen}
      disabled={not row.is_in_books()}
      on.click={on.choose()}
    >
      "{calendar.short_name(row.bought)} ’{calendar.year(row.bought) % 100}"
      if row.is_bad { <small>" bad month"</small> }
    </button>
  </th>
}

view Earlier(row: EarlierRow, columns: [Column], on.choose: ReturnMonth) {
  <tr class="earlier">
    <th scope="row" class="label" aria-label="Bought before {calendar.name_and_year(row.before)}">
      "Earlier"
    </th>
    <Cells
      cells={row.cells}
      columns={columns}
      bought="before {calendar.name(row.before)}"
      on.choose={on.choose(value)}
    />
    <td class="total">{row.total}</td>
    <td colspan="3"></td>
  </tr>
}

view PurchaseMonth(row: MonthRow, columns: [Column], is_chosen: Bool, on.choose: ReturnMonth) {
  <tr class.in-row={is_chosen} class.spoiled={row.is_bad}>
    <RowHeading row={row} is_chosen={is_chosen} on.choose={on.choose(row.bought)}/>
    <Cells
      cells={row.cells}
      columns={columns}
      bought="in {calendar.name(row.bought)}"
      on.choose={on.choose(value)}
    />
    if row.totals is some(totals) { <RowTotals totals={totals}/> } else { <td colspan="4"></td> }
  </tr>
}

// `bought` says when, as in "in May" or "before July".
view Cells(cells: Contents, columns: [Column], bought: Str, on.choose: ReturnMonth) {
  for column in columns {
    content = cells[column.month]
    match content {
      :returns(count) => <CountCell
        count={count}
        is_chosen={column.is_chosen}
        class="cell"
        class.zero={count == 0}
        class.strong={count * 5 > fullest_cell * 4}
        data-tip="{count} bought {bought} came back in {calendar.name(column.month)}"
        on.choose={on.choose(column.month)}
      />
      :forecast(count) => {
        words = "Forecast: {count} bought {bought} to come back in {calendar.name(column.month)}"
        <CountCell
          count={count}
          is_chosen={column.is_chosen}
          class="coming"
          aria-label={words}
          data-tip={words}
          on.choose={on.choose(column.month)}
        />
      }
      :open | :blank => {
        is_open = content == :open
        <td class.open={is_open} class.striped={is_open} class.in-column={column.is_chosen}></td>
      }
    }
  }
}

view CountCell(count: Int, is_chosen: Bool, on.choose, ...td) {
  <td class.in-column={is_chosen} style.--strength="{min(count * 100 / fullest_cell, 100)}%" ...>
    // This is a shortcut for a pointer. The keyboard has the headings' buttons.
    <span role="presentation" on.click={on.choose()}><span class="figure">{count}</span></span>
  </td>
}

view RowTotals(totals: MonthTotals) {
  <td class="total">{totals.returned}</td>
  <td class="to-come">{grid_rows.figure(totals.to_come)}</td>
  <td class="sold">{totals.sold.with_commas()}</td>
  <td class="rate" class.incomplete={totals.is_incomplete}>
    <b>{Rate.of(totals.returned, totals.sold)?.label() else "–"}</b>
    if totals.is_incomplete {
      <small>" " <i class="swatch striped sales-ink"></i>"incomplete"</small>
    }
  </td>
}

view ColumnTotals(row: FootRow, columns: [Column]) {
  <tr class={row.class}>
    <th scope="row" class="label">{row.label}</th>
    for column in columns {
      <td class.in-column={column.is_chosen}><span>{row.texts.get(column.month) else ""}</span></td>
    }
    <td colspan="4"></td>
  </tr>
}
