// Last month's forecast, beside what came.
import fields
import extra/data_table
import ../rules/books { Books }
import ../rules/calendar { Month }
import ../rules/check { Check, CheckRow }

pub view Hindsight(books: Books) {
  live checked = Check(books)

  <section class="hindsight sheet">
    <h3>"How last month's forecast did"</h3>
    if @checked.rows.is_empty() {
      <p>"There was no forecast a month ago."</p>
    } else {
      <Comparison rows={@checked.rows} month={books.month}/>
      <p>
        "{calendar.name(books.month)}'s own buyers had no forecast, so they're left out. "
        "That's {@checked.left_out.with_noun("return")}."
      </p>
    }
  </section>
}

data ComparisonRow { bought: Text, expected: Int, came: Int, difference: Text }
ComparisonRow is fields.Fields

fn signed(count: Int) -> Text {
  sign = if count > 0 { "+" } else if count < 0 { "−" } else { "" }
  "{sign}{count.abs().with_commas()}"
}

expect [-1200, 0, 1].map(signed) == ["−1,200", "0", "+1"]

fn ComparisonRow.new(bought: Str, expected: Int, came: Int) -> ComparisonRow {
  ComparisonRow { bought, expected, came, difference: signed(came - expected) }
}

view Comparison(rows: [CheckRow], month: Month) {
  live columns = [
    data_table.column("bought", "Bought in", sortable: false),
    data_table.column("expected", "Expected in {calendar.name(month)}", sortable: false),
    data_table.column("came", "Came", sortable: false),
    data_table.column("difference", "Came minus expected", sortable: false, numeric: true),
  ]
  live total = ComparisonRow("Total", rows.sum(it => it.expected), rows.sum(it => it.came))
  live months =
    rows.map(it => ComparisonRow(calendar.name_and_year(it.bought), it.expected, it.came))
  live table = data_table.table(@months + [@total], row => row.bought, @columns)

  <data_table.Table table={@table} label="Last month's forecast, and what came" cards={false}>
    view cell(row, field) {
      match field {
        "expected" => <span class="forecast-ink">{row.expected.with_commas()}</span>
        "came" => <span class="returns-ink">{row.came.with_commas()}</span>
        else => "{@table.cell_text(row, field)}"
      }
    }
  </data_table.Table>
}
