// The figures here were worked out by a separate model of the same company.
import test_tabs { BrowserTab, css, open_tab }
import ../helpers {
  choose_shape, headings_for, numbers, open_with_sales, panel_headings, ragged, with_another_future,
}
import ../rules/company { Company }
import ../rules/model { Coming, Fraction, Model }

with test_tabs

fn row(tab: BrowserTab, month: Int) -> Text {
  tab.texts(css(".triangle tbody tr:nth-child({month + 1})")).join("")
}

test "at the end of 2026, the triangle has these rows and columns" {
  tab = open_tab("/")
  tab.type("Date of the books", "5")
  expect List.filled_by(7, month => row(tab, month)) == [
    "Jul ’26 7 9 8 17 1 42 300 14.0%",
    "Aug ’26 7 14 15 20 3 59 420 14.0%",
    "Sep ’26 10 20 19 33 2 82 2 590 13.9% incomplete",
    "Oct ’26 16 27 26 45 3 69 48 830 8.3% incomplete",
    "Nov ’26 22 38 38 59 7 60 104 1,160 5.2% incomplete",
    "Dec ’26 30 55 46 89 10 30 200 1,620 1.9% incomplete",
    "Jan ’27",
  ]
  expect tab.texts(css(".triangle tfoot tr")) == [
    "Back 7 16 32 68 89 130",
    "To come 140 108 96 10",
    "Sold 300 420 590 830 1,160 1,620",
    "Headline 2% 4% 5% 8% 8% 8%",
  ]
  expect tab.texts(css(".agreement")) == ["Rows total 342. Columns total 342."]

  // September has one month still to run, October two, November three and December four.
  expect tab.count(css(".triangle .coming")) == 10
}

test "the columns run to April 2028, and a row is blank once its trials have ended" {
  tab = open_tab("/")
  heads = tab.texts(css(".triangle .month"))
  expect heads.size == 22
  expect [0, 5, 6, 17, 18, 21].map(month => heads[month])
    == ["Jul ’26", "Dec ’26", "Jan ’27", "Dec ’27", "Jan ’28", "Apr ’28"]
  expect row(tab, 0) == "Jul ’26 7 9 8 17 1 42 300 14.0%"
  expect tab.count(css(".triangle tbody tr")) == 18
  for slider in ["Date of the books", "Date of the race"] {
    expect tab.attribute(slider, "max") == "17"
  }
}

test "on every date, the cells and both margins on the screen add up to the same total" {
  tab = open_tab("/")
  choose_shape(tab, "#ledger", "Holiday rushes")
  for viewed in 0..18 {
    tab.type("Date of the books", "{viewed}")
    total = numbers(tab, ".triangle .cell").sum()
    expect total > 0 and numbers(tab, ".triangle td.total").sum() == total
    expect numbers(tab, ".triangle .totals td").sum() == total
    expect tab.count(css(".triangle .incomplete")) == min(viewed + 1, 4)
  }
}

test "the worst headline is explained first" {
  tab = open_tab("/")
  expect panel_headings(tab) == headings_for("September 2027")
  expect tab.texts(css(".division")) == ["459 ÷ 2,100 = 21.9%", "286 ÷ 2,100 = 13.6%"]
  expect numbers(tab, ".triangle .cell.in-column:not(.zero)") == [15, 216, 105, 86, 37]
  expect tab.texts(css(".down li"))[1] == "216 of the 4,100 sold in June"
  expect tab.has_text(css(".down"), "looks too high")
  expect tab.has_text(css(".across"), "Incomplete. The last trial has 8 nights to run")
}

test "the worst headline can be the very last one" {
  tab = open_with_sales(List.filled(11, 2000) + [50])
  expect panel_headings(tab) == headings_for("December 2027")
}

test "a month can be chosen by its row, its column or a cell" {
  tab = open_tab("/")
  tab.click("Bought in February 2027")
  expect tab.texts(css(".division")) == ["222 ÷ 2,900 = 7.7%", "406 ÷ 2,900 = 14.0%"]
  expect numbers(tab, ".across li b") == [50, 97, 87, 159, 13]
  expect tab.texts(css(".across li"))[3] == "159 came back in May"
  expect tab.attribute(css(".in-row .cell", text: "159"), "data-tip")
    == "159 bought in February came back in May"
  expect tab.has_text(css(".down"), "looks too low") and tab.has_text(css(".across"), "true rate")
  tab.click("Sent back in June 2027")
  expect tab.has_text(css(".down"), "about right")
  tab.click(css(".cell", text: "189"))
  expect panel_headings(tab) == headings_for("June 2027")
  tab.click(css(".cell", text: "180"))
  expect panel_headings(tab) == headings_for("October 2027")
}

test "going back to before the chosen month explains one that has happened" {
  tab = open_tab("/")
  tab.click("Bought in November 2027")
  tab.type("Date of the books", "1")
  expect panel_headings(tab) == headings_for("August 2026")
  expect tab.is_disabled("Bought in November 2027")
}

pub fn expected_row(known: Model, coming: [Coming], bought: Int) -> Text {
  if bought > known.viewed { return "" }
  cells = known.months()[bought..]
    .filter(returned => returned <= model.trials_end_in(bought))
    .map(returned => "{known.cell(bought, returned)}")
    .join(" ")
  (total, sold) = (known.row_total(bought), known.sold[bought])
  mark = if known.incomplete().has(bought) { " incomplete" } else { "" }
  ahead = coming.filter(it => it.bought == bought)
  forecasts = ahead.map(it => " {it.count}").join("")
  to_come = model.total_of(ahead).map(count => " {count}") else ""
  "{cells}{forecasts} {total}{to_come} {sold.with_commas()} {model.percent(total, sold) else "–"}{mark}"
}

pub fn expected_margins(known: Model, coming: [Coming], months: [Int]) -> List<Text> {
  headlines = months.map(month => {
    rate = Fraction { top: known.column_total(month) * 100, bottom: known.sold[month] }
    if rate.bottom == 0 { "–" } else { "{rate.rounded()}%" }
  })

  to_come = List.filled_by(22, month => model.total_of(coming.filter(it => it.returned == month)))
  [
    "Back " + months.map(month => "{known.column_total(month)}").join(" "),
    "To come" + to_come.filter_map(total => total.map(count => " {count}")).join(""),
    "Sold " + months.map(month => known.sold[month].with_commas()).join(" "),
    "Headline " + headlines.join(" "),
  ]
}

test "on every date, each figure and mark in the triangle is the plain model's" {
  set_time_limit(120s)
  (tab, whole) = (open_with_sales(ragged), Company(ragged))
  for viewed in 0..18 {
    tab.type("Date of the books", "{viewed}")
    known = Model(whole, viewed)
    coming = known.coming()
    rows = tab.texts(css(".triangle tbody tr")).map(text => text.words().list()[2..].join(" "))
    expect rows == List.filled_by(18, bought => expected_row(known, coming, bought))
    expect tab.texts(css(".triangle tfoot tr")) == expected_margins(known, coming, known.months())
    total = known.months().sum(month => known.row_total(month)).with_commas()
    expect tab.texts(css(".agreement")) == ["Rows total {total}. Columns total {total}."]
    expect tab.texts(css(".agreement-to-come")).first() == model.total_of(coming).map(count => {
      "Still to come: rows total {count.with_commas()}. Columns total {count.with_commas()}."
    })

    latest = coming.map(it => it.returned).max() else viewed
    expect tab.count(css(".triangle thead button:disabled")) == 21 - latest
    worst = known.months()
      .filter(month => known.sold[month] > 0)
      .max_by(month => F64(known.column_total(month)) / F64(known.sold[month]))
    expect panel_headings(tab) == headings_for(model.name_of(worst else panic("July had sales")))

    // A month's last trials end in the fourth month after it.
    expect tab.count(css(".triangle .open.striped"))
      == if coming.is_empty() { known.incomplete().sum(month => month + 4 - viewed) } else { 0 }
    for it in coming {
      place = "tr:nth-child({it.bought + 1}) .coming:nth-child({it.returned + 2})"
      expect numbers(tab, ".triangle {place}") == [it.count]
    }
  }
}

fn division(returns: Int, sales: Int) -> Text {
  sum = "{returns} ÷ {sales.with_commas()}"
  if model.percent(returns, sales) is some(rate) { "{sum} = {rate}" } else { sum }
}

test "a chosen month is read both ways, and called incomplete, by the date on the slider" {
  set_time_limit(120s)
  (tab, whole) = (open_with_sales(ragged), Company(ragged))
  for (month, name) in [(6, "January 2027"), (7, "February 2027"), (14, "September 2027")] {
    tab.type("Date of the books", "17")
    tab.click("Bought in {name}")
    for viewed in month..=min(month + 5, 17) {
      tab.type("Date of the books", "{viewed}")
      known = Model(whole, viewed)
      sold = known.sold[month]
      expect tab.texts(css(".division"))
        == [division(known.column_total(month), sold), division(known.row_total(month), sold)]
      expect numbers(tab, ".down li b")
        == known.months().map(bought => known.cell(bought, month)).filter(count => count > 0)
      expect numbers(tab, ".across li b")
        == known.months().map(returned => known.cell(month, returned)).filter(count => count > 0)
          + known.coming().filter(it => it.bought == month).map(it => it.count)
      expect tab.texts(css(".across .moral")).join("")
        == if known.incomplete().has(month) {
          "Incomplete. The last trial has {known.nights_left(month)} nights to run, so this can still rise."
        } else if sold > 0 {
          "Every trial has ended, so this is the month's true rate."
        } else {
          "Nobody bought one, so nobody can send one back."
        }
    }
  }
}

test "nothing in the chapter gives away what's sold after the date on its slider" {
  set_time_limit(120s)
  month = each(7, 12)
  shown = [ragged, with_another_future(ragged, month)].map(plan => {
    tab = open_with_sales(plan)
    tab.type("Date of the books", "{month}")
    tab.texts(css("#ledger")).join("")
  })

  expect shown[0].contains("Rows total") and shown[0] == shown[1]
}
