import test_tabs { BrowserTab, css, open_tab }
import ../helpers { draw, only_june, open_at_card, open_with_sales, ragged, scroll_to_card }
import ../rules/company { Company }
import ../rules/model { Estimate, Model }

with test_tabs

fn forecast_rows(tab: BrowserTab) -> List<Text> { tab.texts(css("#forecasts tbody tr")) }

test "at the party, more returns are still to come than have come so far" {
  tab = open_tab("/")
  tab.type("Date of the books", "5")
  expect tab.texts(css("#outlook h2")) == ["About 354 returns still to come"]
  expect forecast_rows(tab) == [
    "September 2026 590 82 80 2 14.2%",
    "October 2026 830 69 69 48 14.1%",
    "November 2026 1,160 60 59 104 14.1%",
    "December 2026 1,620 30 30 200 14.2%",
  ]
  december = tab.bounding_boxes(css("#forecasts tbody tr:last-child .progress i"))
  expect (december[0].width / december[1].width).is_near(30.0 / 200.0, 0.02)
  expect tab.has_text(css("#timing"), "in the 2 finished months")
  expect tab.texts(css("#timing .bars span")).join(" ") == "7 12 9 7 5 5 8 10 14 24"
}

test "changing later sales leaves an earlier date's forecast alone, but not a later one's" {
  tab = open_tab("/")
  expect tab.texts(css("#outlook h2")) == ["About 523 returns still to come"]
  tab.type("Date of the books", "9")
  in_april = forecast_rows(tab)
  scroll_to_card(tab, "play")
  draw(tab, [(4, 2.0), (11, 2.0)])
  expect in_april.size == 4 and forecast_rows(tab) == in_april
  tab.type("Date of the books", "10")
  expect forecast_rows(tab)[3].starts_with("May 2027 100 ")
}

test "there's no forecast before any month has finished" {
  tab = open_tab("/")
  tab.type("Date of the books", "3")
  expect tab.texts(css("#outlook h2")) == ["It's too early to forecast"]
  expect tab.count(css("#forecasts")) == 0 and tab.count(css("#timing")) == 0
}

test "nothing is still to come once a company that stopped selling has seen out its trials" {
  tab = open_at_card("play")
  draw(tab, [(8, 0.4), (11, 0.4)])
  expect tab.texts(css("#outlook h2")) == ["No returns are still to come"]
  expect tab.count(css(".triangle .incomplete")) == 0
}

test "no more returns are expected when trials are running, but the forecast is 0" {
  tab = open_with_sales(only_june)
  tab.type("Date of the books", "14")
  expect tab.texts(css("#outlook h2")) == ["No more returns are expected"]
  expect forecast_rows(tab) == ["June 2027 50 7 7 0 14.0%"]
}

test "the forecast names the date on the slider as the last one that it uses" {
  tab = open_tab("/")
  for (viewed, date) in [
    (4, "November 30, 2026"), (7, "February 28, 2027"), (17, "December 31, 2027"),
  ] {
    tab.type("Date of the books", "{viewed}")
    expect tab.texts(css("#ledger .controls label b")) == [date]
    expect tab.has_text(css("#outlook"), "This uses only the returns that had happened by {date}.")
  }
}

const warning =
  "A month with fewer than 500 sales has few returns to go on, so its forecast is rough."

test "a month of fewer than 500 sales gets a warning under the table, and its usual forecast" {
  january = each(50, 450, 500)
  tab = open_with_sales([january, 2900, 3600, 4100, 4200, 4100, 3400, 2600, 2100, 1900, 1900, 1900])
  tab.type("Date of the books", "6")
  expect tab.texts(css("#forecasts .rough")) == if january < 500 { [warning] } else { [] }
  if january == 50 { expect forecast_rows(tab)[3].ends_with(" 10.0%") }
}

fn expected_row(it: Estimate) -> Text {
  (usual, to_come) = (it.usual.rounded(), it.to_come.rounded())
  rate = model.percent(it.returned + to_come, it.sold) else ""
  "{model.name_of(it.month)} {it.sold.with_commas()} {it.returned} {usual} {to_come} {rate}"
}

test "on every date, the forecasts and what they learn from are the plain model's" {
  set_time_limit(120s)
  (tab, whole) = (open_with_sales(ragged), Company(ragged))
  for viewed in 4..18 {
    tab.type("Date of the books", "{viewed}")
    known = Model(whole, viewed)
    estimates = known.estimates()
    expect forecast_rows(tab) == estimates.map(expected_row)
    expect tab.is_visible(warning) == estimates.any(it => it.sold < 500)
    expect tab.texts(css("#outlook h2")).join("")
      == if estimates.is_empty() {
        "No returns are still to come"
      } else {
        "About {estimates.sum(it => it.to_come.rounded()).with_noun("return")} still to come"
      }

    expect tab.has_text(css("#timing"), "in the {known.finished().size} finished month")
    expect tab.texts(css("#timing .bars span")) == List.filled_by(10, bar => {
      (known.back_after(bar * 10 + 10) - known.back_after(bar * 10)).with_commas()
    })
  }
}
