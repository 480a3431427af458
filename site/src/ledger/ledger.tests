import test_tabs { css }
import ../helpers { open_with_sales, ragged, with_another_future }

with test_tabs

test "nothing in the chapter gives away what's sold after the date on its slider" {
  set_time_limit(120s)
  month = each(7, 12)
  shown = [ragged, with_another_future(ragged, month)].map(plan => {
    tab = open_with_sales(plan)
    tab.type("Date of the books", "{month}")
    tab.texts(css("#ledger")).join("")
  })

  expect shown[0].contains("Rows total") and shown[0] == shown[1]
}
