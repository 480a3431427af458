// The triangle's forecasts. The figures here are the owner's.
import test_tabs { css, open_tab }
import ../helpers { forecast_cells, numbers, only_june, open_with_sales }

with test_tabs

test "on May 31, 2027, four rows have forecasts, whatever is sold later" {
  tab = open_tab(each("/", "/?sales=2200-2900-3600-4100-4200-0-0-0-0-0-0-0"))
  tab.type("Date of the books", "10")
  expect [7, 8, 9, 10].map(bought => forecast_cells(tab, "#ledger", bought))
    == [[12], [186, 17], [125, 221, 16], [140, 136, 225, 17]]
  expect numbers(tab, "td.to-come") == [12, 203, 362, 518]
  expect numbers(tab, ".totals-to-come td") == [463, 374, 241, 17]
  expect numbers(tab, ".totals-to-come td:nth-child(13)") == [463]
  expect tab.is_visible("Still to come: rows total 1,095. Columns total 1,095.")
  expect tab.is_visible("Rows total 1,985. Columns total 1,985.")
}

test "as the page opens, the forecasts run from January to April 2028" {
  tab = open_tab("/")
  expect numbers(tab, ".totals-to-come td") == [236, 161, 116, 10]
  expect tab.is_visible("Still to come: rows total 523. Columns total 523.")
  expect forecast_cells(tab, "#ledger", 17) == [67, 57, 106, 10]
  expect forecast_cells(tab, "#ledger", 16) == [60, 97, 10]
}

test "the cells stay striped and empty until there's a forecast" {
  tab = open_tab("/")
  tab.type("Date of the books", "3")
  expect tab.count(css(".coming, .agreement-to-come")) == 0
  expect tab.count(css(".triangle .open.striped")) == 10
  expect numbers(tab, ".open, td.to-come, .totals-to-come td").is_empty()
  tab.type("Date of the books", "4")
  expect numbers(tab, ".totals-to-come td") == [102, 85, 63, 8]
}

test "an incomplete month with nothing to come has a forecast of 0" {
  tab = open_with_sales(only_june)
  tab.type("Date of the books", "14")
  expect numbers(tab, ".coming") == [0] and tab.count(css(".triangle .incomplete")) == 1
  expect tab.name_of(css(".coming")) == "Forecast: 0 bought in June to come back in October"
  expect tab.is_visible("Still to come: rows total 0. Columns total 0.")
}

test "the key, a tooltip and a spoken name all call a forecast one" {
  tab = open_tab("/")
  (cell, words) =
    (css(".coming", text: "106"), "Forecast: 106 bought in December to come back in March")
  expect tab.attribute(cell, "data-tip") == words and tab.name_of(cell) == words
  expect tab.has_text(css("#ledger .key"), "Forecasts")
}
