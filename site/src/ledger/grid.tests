// The whole triangle's cells, headings and totals. Choosing a month is in panels.tests, and the
// switch is in last_six_months.tests.
import test_tabs { BrowserTab, css, open_tab }
import ../helpers {
  choose_shape, forecast_cells, headings_for, numbers, only_june, open_with_sales, panel_headings,
  ragged,
}
import ../rules/company { Company }
import ../rules/model { Coming, Fraction, Model }

with test_tabs

fn row(tab: BrowserTab, month: Int) -> Text {
  tab.texts(css(".triangle tbody tr:nth-child({month + 1})")).join("")
}

test "at the end of 2026, the triangle has these rows and columns" {
  tab = open_tab("/")
  tab.type("Date of the books", "5")
  expect List.filled_by(7, month => row(tab, month)) == [
    "Jul ’26 7 9 8 17 1 42 300 14.0%",
    "Aug ’26 7 14 15 20 3 59 420 14.0%",
    "Sep ’26 10 20 19 33 2 82 2 590 13.9% incomplete",
    "Oct ’26 16 27 26 45 3 69 48 830 8.3% incomplete",
    "Nov ’26 22 38 38 59 7 60 104 1,160 5.2% incomplete",
    "Dec ’26 30 55 46 89 10 30 200 1,620 1.9% incomplete",
    "Jan ’27",
  ]
  expect tab.texts(css(".triangle tfoot tr")) == [
    "Back 7 16 32 68 89 130",
    "To come 140 108 96 10",
    "Sold 300 420 590 830 1,160 1,620",
    "Headline 2% 4% 5% 8% 8% 8%",
  ]
  expect tab.texts(css(".agreement")) == ["Rows total 342. Columns total 342."]

  // September has one month still to run, October two, November three and December four.
  expect tab.count(css(".triangle .coming")) == 10
}

test "the columns run to April 2028, and a row is blank once its trials have ended" {
  tab = open_tab("/")
  heads = tab.texts(css(".triangle .month"))
  expect heads.size == 22
  expect [0, 5, 6, 17, 18, 21].map(month => heads[month])
    == ["Jul ’26", "Dec ’26", "Jan ’27", "Dec ’27", "Jan ’28", "Apr ’28"]
  expect row(tab, 0) == "Jul ’26 7 9 8 17 1 42 300 14.0%"
  expect tab.count(css(".triangle tbody tr")) == 18
  for slider in ["Date of the books", "Date of the race"] {
    expect tab.attribute(slider, "max") == "17"
  }
}

test "on a phone, each column's year is in its own head" {
  tab = open_tab("/")
  tab.resize(390, 800)
  years = tab.bounding_boxes(css(".triangle .month small"))
  expect years.size == 22
  for month, head in tab.bounding_boxes(css(".triangle .month")) {
    expect head.x < years[month].x + years[month].width / 2.0 < head.x + head.width
  }
}

test "on May 31, 2027, four rows have forecasts, whatever is sold later" {
  tab = open_tab(each("/", "/?sales=2200-2900-3600-4100-4200-0-0-0-0-0-0-0"))
  tab.type("Date of the books", "10")
  expect [7, 8, 9, 10].map(bought => forecast_cells(tab, "#ledger", bought))
    == [[12], [186, 17], [125, 221, 16], [140, 136, 225, 17]]
  expect numbers(tab, "td.to-come") == [12, 203, 362, 518]
  expect numbers(tab, ".totals-to-come td") == [463, 374, 241, 17]
  expect numbers(tab, ".totals-to-come td:nth-child(13)") == [463]
  expect tab.is_visible("Still to come: rows total 1,095. Columns total 1,095.")
  expect tab.is_visible("Rows total 1,985. Columns total 1,985.")
}

test "as the page opens, the forecasts run from January to April 2028" {
  tab = open_tab("/")
  expect numbers(tab, ".totals-to-come td") == [236, 161, 116, 10]
  expect tab.is_visible("Still to come: rows total 523. Columns total 523.")
  expect forecast_cells(tab, "#ledger", 17) == [67, 57, 106, 10]
  expect forecast_cells(tab, "#ledger", 16) == [60, 97, 10]
}

test "the cells stay striped and empty until there's a forecast" {
  tab = open_tab("/")
  tab.type("Date of the books", "3")
  expect tab.count(css(".coming, .agreement-to-come")) == 0
  expect tab.count(css(".triangle .open.striped")) == 10
  expect numbers(tab, ".open, td.to-come, .totals-to-come td").is_empty()
  tab.type("Date of the books", "4")
  expect numbers(tab, ".totals-to-come td") == [102, 85, 63, 8]
}

test "an incomplete month with nothing to come has a forecast of 0" {
  tab = open_with_sales(only_june)
  tab.type("Date of the books", "14")
  expect numbers(tab, ".coming") == [0] and tab.count(css(".triangle .incomplete")) == 1
  expect tab.name_of(css(".coming")) == "Forecast: 0 bought in June to come back in October"
  expect tab.is_visible("Still to come: rows total 0. Columns total 0.")
}

test "the key, a tooltip and a spoken name all call a forecast one" {
  tab = open_tab("/")
  (cell, words) =
    (css(".coming", text: "106"), "Forecast: 106 bought in December to come back in March")
  expect tab.attribute(cell, "data-tip") == words and tab.name_of(cell) == words
  expect tab.has_text(css("#ledger .key"), "Forecasts")
}

test "on every date, the cells and both margins on the screen add up to the same total" {
  tab = open_tab("/")
  choose_shape(tab, "#ledger", "Holiday rushes")
  for viewed in 0..18 {
    tab.type("Date of the books", "{viewed}")
    total = numbers(tab, ".triangle .cell").sum()
    expect total > 0 and numbers(tab, ".triangle td.total").sum() == total
    expect numbers(tab, ".triangle .totals td").sum() == total
    expect tab.count(css(".triangle .incomplete")) == min(viewed + 1, 4)
  }
}

pub fn expected_row(known: Model, coming: [Coming], bought: Int) -> Text {
  if bought > known.viewed { return "" }
  cells = known.months()[bought..]
    .filter(returned => returned <= model.trials_end_in(bought))
    .map(returned => "{known.cell(bought, returned)}")
    .join(" ")
  (total, sold) = (known.row_total(bought), known.sold[bought])
  mark = if known.incomplete().has(bought) { " incomplete" } else { "" }
  ahead = coming.filter(it => it.bought == bought)
  forecasts = ahead.map(it => " {it.count}").join("")
  to_come = model.total_of(ahead).map(count => " {count}") else ""
  "{cells}{forecasts} {total}{to_come} {sold.with_commas()} {model.percent(total, sold) else "–"}{mark}"
}

pub fn expected_margins(known: Model, coming: [Coming], months: [Int]) -> List<Text> {
  headlines = months.map(month => {
    rate = Fraction { top: known.column_total(month) * 100, bottom: known.sold[month] }
    if rate.bottom == 0 { "–" } else { "{rate.rounded()}%" }
  })

  to_come = List.filled_by(22, month => model.total_of(coming.filter(it => it.returned == month)))
  [
    "Back " + months.map(month => "{known.column_total(month)}").join(" "),
    "To come" + to_come.filter_map(total => total.map(count => " {count}")).join(""),
    "Sold " + months.map(month => known.sold[month].with_commas()).join(" "),
    "Headline " + headlines.join(" "),
  ]
}

test "on every date, each figure and mark in the triangle is the plain model's" {
  set_time_limit(120s)
  (tab, whole) = (open_with_sales(ragged), Company(ragged))
  for viewed in 0..18 {
    tab.type("Date of the books", "{viewed}")
    known = Model(whole, viewed)
    coming = known.coming()
    rows = tab.texts(css(".triangle tbody tr")).map(text => text.words().list()[2..].join(" "))
    expect rows == List.filled_by(18, bought => expected_row(known, coming, bought))
    expect tab.texts(css(".triangle tfoot tr")) == expected_margins(known, coming, known.months())
    total = known.months().sum(month => known.row_total(month)).with_commas()
    expect tab.texts(css(".agreement")) == ["Rows total {total}. Columns total {total}."]
    expect tab.texts(css(".agreement-to-come")).first() == model.total_of(coming).map(count => {
      "Still to come: rows total {count.with_commas()}. Columns total {count.with_commas()}."
    })

    latest = coming.map(it => it.returned).max() else viewed
    expect tab.count(css(".triangle thead button:disabled")) == 21 - latest
    worst = known.months()
      .filter(month => known.sold[month] > 0)
      .max_by(month => F64(known.column_total(month)) / F64(known.sold[month]))
    expect panel_headings(tab) == headings_for(model.name_of(worst else panic("July had sales")))

    // A month's last trials end in the fourth month after it.
    expect tab.count(css(".triangle .open.striped"))
      == if coming.is_empty() { known.incomplete().sum(month => month + 4 - viewed) } else { 0 }
    for it in coming {
      place = "tr:nth-child({it.bought + 1}) .coming:nth-child({it.returned + 2})"
      expect numbers(tab, ".triangle {place}") == [it.count]
    }
  }
}
