// Which month the panels explain, and what they say of it.
import test_tabs { css, open_tab, role }
import ../helpers { headings_for, numbers, only_june, open_with_sales, panel_headings, ragged }
import ../rules/company { Company }
import ../rules/model { Model }

with test_tabs

// Choosing a month.

test "the worst headline is explained first" {
  tab = open_tab("/")
  expect panel_headings(tab) == headings_for("September 2027")
  expect tab.texts(css(".division")) == ["459 ÷ 2,100 = 21.9%", "286 ÷ 2,100 = 13.6%"]
  expect numbers(tab, ".triangle .cell.in-column:not(.zero)") == [15, 216, 105, 86, 37]
  expect tab.texts(css(".down li"))[1] == "216 of the 4,100 sold in June"
  expect tab.has_text(css(".down"), "looks too high")
  expect tab.has_text(css(".across"), "Incomplete. The last trial has 8 nights to run")
}

test "the worst headline can be the very last one" {
  tab = open_with_sales(List.filled(11, 2000) + [50])
  expect panel_headings(tab) == headings_for("December 2027")
}

test "a month can be chosen by its row, its column or a cell" {
  tab = open_tab("/")
  tab.click("Bought in February 2027")
  expect tab.texts(css(".division")) == ["222 ÷ 2,900 = 7.7%", "406 ÷ 2,900 = 14.0%"]
  expect numbers(tab, ".across li b") == [50, 97, 87, 159, 13]
  expect tab.texts(css(".across li"))[3] == "159 came back in May"
  expect tab.attribute(css(".in-row .cell", text: "159"), "data-tip")
    == "159 bought in February came back in May"
  expect tab.has_text(css(".down"), "looks too low") and tab.has_text(css(".across"), "true rate")
  tab.click("Sent back in June 2027")
  expect tab.has_text(css(".down"), "about right")
  tab.click(css(".cell", text: "189"))
  expect panel_headings(tab) == headings_for("June 2027")
  tab.click(css(".cell", text: "180"))
  expect panel_headings(tab) == headings_for("October 2027")
}

test "going back to before the chosen month explains one that has happened" {
  tab = open_tab("/")
  tab.click("Bought in November 2027")
  tab.type("Date of the books", "1")
  expect panel_headings(tab) == headings_for("August 2026")
  expect tab.is_disabled("Bought in November 2027")
}

test "a coming month is chosen by keyboard, has one panel, and stays chosen when it comes" {
  tab = open_tab("/")
  tab.type("Date of the books", "10")
  tab.press_in(css("#ledger button", text: "Holiday rushes"), "tab")
  expect tab.is_focused("Last six months")
  tab.press("tab")
  expect tab.is_focused(role(:button, "Expected back in June 2027"))
  tab.press("enter")
  expect panel_headings(tab) == ["Expected back in June 2027"]
  expect tab.texts(css(".expected p, .expected li")) == [
    "463 forecast",
    "12 of the 2,900 sold in February",
    "186 of the 3,600 sold in March",
    "125 of the 4,100 sold in April",
    "140 of the 4,200 sold in May",
    "This counts only mattresses sold by May 31, 2027.",
  ]
  expect tab.count(css(".in-row")) == 0

  tab.type("Date of the books", "11")
  expect panel_headings(tab) == headings_for("June 2027")
  expect tab.texts(css(".division"))[0] == "534 ÷ 4,100 = 13.0%" and tab.count(css(".in-row")) == 1
}

test "a month chosen by a forecast cell gives way to the worst headline when it has none" {
  tab = open_tab("/")
  tab.click(css(".coming", text: "106"))
  expect panel_headings(tab) == ["Expected back in March 2028"]
  tab.type("Date of the books", "16")
  expect panel_headings(tab) == ["Expected back in March 2028"]
  tab.type("Date of the books", "15")
  expect panel_headings(tab) == headings_for("September 2027")

  // Striped cells aren't forecasts.
  tab.click("Sent back in November 2026")
  tab.type("Date of the books", "3")
  expect panel_headings(tab) == headings_for("October 2026")
  expect tab.is_disabled("Sent back in November 2026")
}

test "in a window 390 wide, April 2028 can be chosen" {
  tab = open_tab("/")
  tab.resize(390, 800)
  tab.click("Expected back in April 2028")
  expect tab.texts(css(".expected .sum")) == ["10 forecast"]
  for box in ["html", ".triangle-sheet"] { expect not tab.overflows_horizontally(css(box)) }
}

// What the panels say.

test "a headline is about right only within a point of the true rate" {
  for (returns, ending) in [
    (130, "too low."), (131, "about right."), (150, "about right."), (151, "too high."),
  ] {
    expect judgment(Rate.of(returns, 1000)).ends_with(ending)
  }
}

test "an incomplete month's panel lists its forecasts after its real returns" {
  tab = open_tab("/")
  tab.click("Bought in November 2027")
  expect tab.texts(css(".across li")) == [
    "35 came back in November",
    "64 came back in December",
    "60 forecast for January",
    "97 forecast for February",
    "10 forecast for March",
  ]
}

test "a forecast of 0 is listed in both panels" {
  tab = open_with_sales(only_june)
  tab.type("Date of the books", "14")
  tab.click("Bought in June 2027")
  expect tab.texts(css(".across li")).last() == "0 forecast for October"
  tab.click("Expected back in October 2027")
  expect tab.texts(css(".expected li")) == ["0 of the 50 sold in June"]
}

fn division(returns: Int, sales: Int) -> Text {
  sum = "{returns} ÷ {sales.with_commas()}"
  if model.percent(returns, sales) is some(rate) { "{sum} = {rate}" } else { sum }
}

test "a chosen month is read both ways, and called incomplete, by the date on the slider" {
  set_time_limit(120s)
  (tab, whole) = (open_with_sales(ragged), Company(ragged))
  for (month, name) in [(6, "January 2027"), (7, "February 2027"), (14, "September 2027")] {
    tab.type("Date of the books", "17")
    tab.click("Bought in {name}")
    for viewed in month..=min(month + 5, 17) {
      tab.type("Date of the books", "{viewed}")
      known = Model(whole, viewed)
      sold = known.sold[month]
      expect tab.texts(css(".division"))
        == [division(known.column_total(month), sold), division(known.row_total(month), sold)]
      expect numbers(tab, ".down li b")
        == known.months().map(bought => known.cell(bought, month)).filter(count => count > 0)
      expect numbers(tab, ".across li b")
        == known.months().map(returned => known.cell(month, returned)).filter(count => count > 0)
          + known.coming().filter(it => it.bought == month).map(it => it.count)
      expect tab.texts(css(".across .moral")).join("")
        == if known.incomplete().has(month) {
          "Incomplete. The last trial has {known.nights_left(month)} nights to run, so this can still rise."
        } else if sold > 0 {
          "Every trial has ended, so this is the month's true rate."
        } else {
          "Nobody bought one, so nobody can send one back."
        }
    }
  }
}
