// The triangle's forecasts. The figures here are the owner's.
import test_tabs { BrowserTab, css, open_tab, role }
import ../helpers {
  forecast_cells, headings_for, numbers, only_june, open_with_sales, panel_headings,
}

with test_tabs

test "on May 31, 2027, four rows have forecasts, whatever is sold later" {
  tab = open_tab(each("/", "/?sales=2200-2900-3600-4100-4200-0-0-0-0-0-0-0"))
  tab.type("Date of the books", "10")
  expect [7, 8, 9, 10].map(bought => forecast_cells(tab, "#ledger", bought))
    == [[12], [186, 17], [125, 221, 16], [140, 136, 225, 17]]
  expect numbers(tab, "td.to-come") == [12, 203, 362, 518]
  expect numbers(tab, ".totals-to-come td") == [463, 374, 241, 17]
  expect numbers(tab, ".totals-to-come td:nth-child(13)") == [463]
  expect tab.is_visible("Still to come: rows total 1,095. Columns total 1,095.")
  expect tab.is_visible("Rows total 1,985. Columns total 1,985.")
}

test "as the page opens, the forecasts run from January to April 2028" {
  tab = open_tab("/")
  expect numbers(tab, ".totals-to-come td") == [236, 161, 116, 10]
  expect tab.is_visible("Still to come: rows total 523. Columns total 523.")
  expect forecast_cells(tab, "#ledger", 17) == [67, 57, 106, 10]
  expect forecast_cells(tab, "#ledger", 16) == [60, 97, 10]
}

test "the cells stay striped and empty until there's a forecast" {
  tab = open_tab("/")
  tab.type("Date of the books", "3")
  expect tab.count(css(".coming, .agreement-to-come")) == 0
  expect tab.count(css(".triangle .open.striped")) == 10
  expect numbers(tab, ".open, td.to-come, .totals-to-come td").is_empty()
  tab.type("Date of the books", "4")
  expect numbers(tab, ".totals-to-come td") == [102, 85, 63, 8]
}

test "an incomplete month with nothing to come has a forecast of 0" {
  tab = open_with_sales(only_june)
  tab.type("Date of the books", "14")
  expect numbers(tab, ".coming") == [0] and tab.count(css(".triangle .incomplete")) == 1
  expect tab.name_of(css(".coming")) == "Forecast: 0 bought in June to come back in October"
  expect tab.is_visible("Still to come: rows total 0. Columns total 0.")
}

test "the key, a tooltip and a spoken name all call a forecast one" {
  tab = open_tab("/")
  (cell, words) =
    (css(".coming", text: "106"), "Forecast: 106 bought in December to come back in March")
  expect tab.attribute(cell, "data-tip") == words and tab.name_of(cell) == words
  expect tab.has_text(css("#ledger .key"), "Forecasts")
}

test "a coming month is chosen by keyboard, has one panel, and stays chosen when it comes" {
  tab = open_tab("/")
  tab.type("Date of the books", "10")
  tab.press_in(css("#ledger button", text: "Holiday rushes"), "tab")
  expect tab.is_focused("Last six months")
  tab.press("tab")
  expect tab.is_focused(role(:button, "Expected back in June 2027"))
  tab.press("enter")
  expect panel_headings(tab) == ["Expected back in June 2027"]
  expect tab.texts(css(".expected p, .expected li")) == [
    "463 forecast",
    "12 of the 2,900 sold in February",
    "186 of the 3,600 sold in March",
    "125 of the 4,100 sold in April",
    "140 of the 4,200 sold in May",
    "This counts only mattresses sold by May 31, 2027.",
  ]
  expect tab.count(css(".in-row")) == 0

  tab.type("Date of the books", "11")
  expect panel_headings(tab) == headings_for("June 2027")
  expect tab.texts(css(".division"))[0] == "534 ÷ 4,100 = 13.0%" and tab.count(css(".in-row")) == 1
}

test "a month chosen by a forecast cell gives way to the worst headline when it has none" {
  tab = open_tab("/")
  tab.click(css(".coming", text: "106"))
  expect panel_headings(tab) == ["Expected back in March 2028"]
  tab.type("Date of the books", "16")
  expect panel_headings(tab) == ["Expected back in March 2028"]
  tab.type("Date of the books", "15")
  expect panel_headings(tab) == headings_for("September 2027")

  // Striped cells aren't forecasts.
  tab.click("Sent back in November 2026")
  tab.type("Date of the books", "3")
  expect panel_headings(tab) == headings_for("October 2026")
  expect tab.is_disabled("Sent back in November 2026")
}

test "an incomplete month's panel lists its forecasts after its real returns" {
  tab = open_tab("/")
  tab.click("Bought in November 2027")
  expect tab.texts(css(".across li")) == [
    "35 came back in November",
    "64 came back in December",
    "60 forecast for January",
    "97 forecast for February",
    "10 forecast for March",
  ]
}

test "a forecast of 0 is listed in both panels" {
  tab = open_with_sales(only_june)
  tab.type("Date of the books", "14")
  tab.click("Bought in June 2027")
  expect tab.texts(css(".across li")).last() == "0 forecast for October"
  tab.click("Expected back in October 2027")
  expect tab.texts(css(".expected li")) == ["0 of the 50 sold in June"]
}

test "in a window 390 wide, April 2028 can be chosen" {
  tab = open_tab("/")
  tab.resize(390, 800)
  tab.click("Expected back in April 2028")
  expect tab.texts(css(".expected .sum")) == ["10 forecast"]
  for box in ["html", ".triangle-sheet"] { expect not tab.overflows_horizontally(css(box)) }
}

test "on a phone, each column's year is in its own head" {
  tab = open_tab("/")
  tab.resize(390, 800)
  years = tab.bounding_boxes(css(".triangle .month small"))
  expect years.size == 22
  for month, head in tab.bounding_boxes(css(".triangle .month")) {
    expect head.x < years[month].x + years[month].width / 2.0 < head.x + head.width
  }
}
