import test_tabs { css, open_tab }
import ../helpers { check_rows, only_june, open_with_sales, ragged }
import ../rules/company { Company }
import ../rules/model { Model }

with test_tabs

const no_forecast = "There was no forecast a month ago."

test "on June 30, May's forecast is checked, without June's own buyers" {
  tab = open_tab("/")
  tab.type("Date of the books", "11")
  expect check_rows(tab, "#ledger") == [
    "February 2027 12 13 +1",
    "March 2027 186 189 +3",
    "April 2027 125 122 −3",
    "May 2027 140 134 −6",
    "Total 463 458 −5",
  ]
  expect tab.texts(css(".hindsight > h3, .hindsight > p")) == [
    "How last month's forecast did",
    "June's own buyers had no forecast, so they're left out. That's 76 returns.",
  ]
}

test "the first forecast is checked on December 31, 2026" {
  tab = open_tab("/")
  for viewed in [0, 3, 4] {
    tab.type("Date of the books", "{viewed}")
    expect tab.is_visible(no_forecast) and check_rows(tab, "#ledger").is_empty()
  }

  tab.type("Date of the books", "5")
  expect check_rows(tab, "#ledger").last() == "Total 102 100 −2" and not tab.is_visible(no_forecast)
}

test "the last forecast is checked, even when nothing is left to forecast" {
  tab = open_with_sales(only_june)
  tab.type("Date of the books", "14")
  expect check_rows(tab, "#ledger") == ["June 2027 3 2 −1", "Total 3 2 −1"]
  tab.type("Date of the books", "15")
  expect check_rows(tab, "#ledger") == ["June 2027 0 0 0", "Total 0 0 0"]
  expect tab.count(css("#forecasts")) == 0
  tab.type("Date of the books", "16")
  expect tab.is_visible(no_forecast)
}

test "on every date, it expects what the triangle on the screen had a month earlier" {
  set_time_limit(120s)
  (tab, whole) = (open_with_sales(ragged), Company(ragged))
  tab.type("Date of the books", "0")
  for viewed in 1..18 {
    known = Model(whole, viewed)
    var expected = List<Text>()
    for bought in 0..viewed {
      for shown in tab.texts(css("tr:nth-child({bought + 1}) .coming:nth-child({viewed + 2})")) {
        expected.push("{model.name_of(bought)} {shown} {known.cell(bought, viewed)}")
      }
    }

    tab.type("Date of the books", "{viewed}")
    expect expected.size == model.check(whole, viewed).size
    expect expected == check_rows(tab, "#ledger")
      .filter(row => not row.starts_with("Total"))
      .map(row => "{row.cut_last(' ').0}")
  }
}
