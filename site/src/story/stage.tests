// What the stage's figures and charts show. How they fit a window is in layout.tests.
import test_tabs { BrowserTab, css, open_tab }
import ../helpers {
  expect_sales_marked, names, open_at_card, open_with_sales, ragged, scroll_to_card,
}
import ../rules/company { Company }
import ../rules/model { Model }

with test_tabs

test "the page opens on December 2026, whose headline is 130 returns over 1,620 sales" {
  tab = open_tab("/")
  expect tab.texts(css("#stage .date")) == ["December 31, 2026"]
  expect tab.texts(css("#stage dd")) == ["130", "1,620", "8.0%"]
  expect tab.count(css("#stage .headline .dot")) == 6
}

test "July and August are finished, and the four months since are marked incomplete" {
  tab = open_tab("/")
  expect tab.count(css("#stage .sales-bar.finished")) == 2
  expect tab.count(css("#stage .sales-bar.striped")) == 4
  expect tab.is_visible(css(`#stage [aria-label="August 2026: 420, complete"]`))
  expect tab.is_visible(css(`#stage [aria-label="September 2026: 590, incomplete"]`))
}

test "September's pile is traced back to the buyers of May to September" {
  tab = open_at_card("14")
  expect tab.texts(css("#stage dd")) == ["459", "2,100", "21.9%"]
  expect tab.name_of(css(".pile.latest")) == "September 2027: 459 sent back"
  expect tab.count(css(".pile")) == 15
  expect tab.texts(css(".routes .count")) == ["15", "216", "105", "86", "37"]
  expect tab.texts(css("#step-14 .account")) == [
    "2,100 were sold, and 459 came back. 422 of those were bought in earlier months, including 216 in June.",
  ]
}

// How far up its plot the top of something is, as a value on a scale that ends at `top`.
fn value_drawn(tab: BrowserTab, figure: Str, selector: Str, top: F64) -> F64 {
  (plot, shape) =
    (tab.bounding_box(css("{figure} .plot")), tab.bounding_box(css("{figure} {selector}")))
  (1.0 - (shape.y - plot.y) / plot.height) * top
}

test "bars, piles and lines are drawn at their values, in their month's column" {
  tab = open_at_card("verdict")
  june = `[aria-label^="June 2027"]`
  expect value_drawn(tab, "#stage .sales", june, 5000.0).is_near(4100.0, 40.0)
  expect value_drawn(tab, "#stage .returns", june, 1300.0).is_near(534.0, 10.0)
  expect value_drawn(tab, "#stage .rates", ".truth", 30.0).is_near(14.0, 0.3)

  // June is the twelfth column of 18, and 13.02% is 56.6% of the way down from 30%.
  expect (tab.attribute(css("#stage .headline path"), "d") else "").contains("L63.89 56.59")
  middles = tab.bounding_boxes(css("#stage {june}")).map(box => box.x + box.width / 2.0)
  label = tab.bounding_box(css("#stage .axis > :nth-child(12)"))
  expect middles.size == 3 and middles.all(x => x.is_near(label.x + label.width / 2.0, 1.0))
}

test "at every month's card, the stage has the plain model's figures and incomplete months" {
  set_time_limit(120s)
  (tab, whole) = (open_with_sales(ragged), Company(ragged))
  for month in 6..18 {
    scroll_to_card(tab, "{month}")
    known = Model(whole, month)
    (returned, sold) = (known.column_total(month), known.sold[month])
    headline = model.percent(returned, sold)
    expect tab.texts(css("#stage dd"))
      == [returned.with_commas(), sold.with_commas(), headline else "none"]
    expect tab.texts(css(".step.current h3")) == [headline else "No rate"]
    expect tab.has_text(
      css(".step.current .account"),
      ", and {if returned == 0 { "none" } else { "{returned}" }} came back.",
    )
    expect_sales_marked(tab, "#stage", known)
    expect tab.count(css(".pile")) == month + 1
    expect tab.count(css("#stage .headline .dot")) == known.sold.count(it => it > 0)
    expect tab.texts(css(".routes .count"))
      == known.months()
        .map(bought => known.cell(bought, month))
        .filter(it => it > 0)
        .map(it => "{it}")
  }

  year = Model(whole, 17)
  expect names(tab, "#stage .pile")
    == year.months().map(month => "{model.name_of(month)}: {year.column_total(month)} sent back")
}

const slump: company.Plan = [2200, 2900, 3600, 4100, 4200, 4100, 2500, 1500, 1000, 800, 800, 800]

fn rate_ticks(tab: BrowserTab) -> Text { tab.texts(css("#stage .rates .gridline span")).join(" ") }

test "the headline chart's top rises as a slump is revealed, and is 30% again for predicting" {
  set_time_limit(120s)
  tab = open_with_sales(slump)
  (usual, raised) = ("0% 10% 20% 30%", "0% 20% 40%")
  for (step, ticks) in [
    ("guess", usual),
    ("12", usual),
    ("13", raised),
    ("14", raised),
    ("17", raised),
    ("guess", usual),
  ] {
    scroll_to_card(tab, step)
    expect rate_ticks(tab) == ticks and tab.count(css("#stage .dot.beyond")) == 0
  }
}

test "the headlines, the prediction and the true rate are all drawn on the raised scale" {
  tab = open_with_sales(slump)
  tab.click("It stays at 8%")
  scroll_to_card(tab, "verdict")

  // September's 37.4% is 6.5% of the way down from 40%, and 8% is 80% of the way.
  expect (tab.attribute(css("#stage .headline path"), "d") else "").contains("L80.56 6.50")
  expect (tab.attribute(css("#stage .prediction path"), "d") else "").contains("L80.56 80.00")
  expect (tab.attribute(css(".prediction .dot.last"), "style") else "").contains("bottom: 20%")
  expect value_drawn(tab, "#stage .rates", ".truth", 40.0).is_near(14.0, 0.4)
}

test "a headline of over 100% is an arrowhead at the top of the chart" {
  tab = open_with_sales(List.filled(11, 2000) + [50])
  scroll_to_card(tab, "17")
  expect rate_ticks(tab) == "0% 50% 100%" and tab.count(css("#stage .dot.beyond")) == 1
}
