import test_tabs { BrowserTab, css, open_blank_tab, open_tab, wait }
import ../helpers { draw_ramp, expect_sales, open_in_window, ramp }

with test_tabs

test "the page opens on December 2026, whose headline is 130 returns over 1,620 sales" {
  tab = open_tab("/")
  expect tab.texts(css("#stage .date")) == ["December 31, 2026"]
  expect tab.texts(css("#stage dd")) == ["130", "1,620", "8.0%"]
  expect tab.count(css("#stage .headline .dot")) == 6
}

test "July and August are complete, and the four months since are marked incomplete" {
  tab = open_tab("/")
  expect tab.count(css("#stage .sales-bar.complete")) == 2
  expect tab.count(css("#stage .sales-bar.striped")) == 4
  expect tab.is_visible(css(`#stage [aria-label="August 2026: 420, complete"]`))
  expect tab.is_visible(css(`#stage [aria-label="September 2026: 590, incomplete"]`))
}

test "a phone on its side has room to draw sales" {
  tab = open_blank_tab()
  tab.resize(844, 390)
  tab.visit("/#step-sales")
  wait(2s)
  expect tab.bounding_box("Sales in 2027").height >= 60.0
}

test "in a window of any shape, each step's charts can be read and drawn on beside its card" {
  set_time_limit(240s)
  (width, height) = each(
    (320, 460),
    (320, 568),
    (390, 750),
    (568, 320),
    (667, 375),
    (844, 390),
    (932, 430),
    (800, 540),
    (800, 550),
    (768, 1024),
    (1280, 400),
    (1920, 1080),
  )
  tab = open_blank_tab()
  tab.resize(width, height)
  for step in ["sales", "guess", "14", "play"] {
    tab.visit("/#step-{step}")
    wait(2s)
    expect tab.count(css("#step-{step}.current")) == 1
    for plot in tab.bounding_boxes(css("#stage .plot")) {
      expect plot.height >= 20.0 and plot.y >= 0.0 and plot.y + plot.height <= F64(height)
    }

    if step is "sales" | "guess" { expect tab.bounding_box(css("#stage .pad")).height >= 60.0 }
    expect not tab.bounding_box(css("#stage")).overlaps(tab.bounding_box(css(".current .words")))
    expect not tab.overflows_horizontally(css("html, #stage"))
  }
}

// Follows a link to a card, and waits for the charts to settle.
fn read_card(tab: BrowserTab, step: Str) {
  tab.visit("{tab.address().cut('#').0}#step-{step}")
  wait(1s)
  expect tab.count(css("#step-{step}.current")) == 1
}

fn expect_tall_and_in_view(tab: BrowserTab, chart: Str, width: Int, height: Int) {
  box = tab.bounding_box(css("#stage {chart}"))
  expect box.height >= 50.0
  expect box.x >= 0.0 and box.x + box.width <= F64(width)
  expect box.y >= 0.0 and box.y + box.height <= F64(height)
}

test "zoomed far in, the reader can draw her sales and her prediction, and see August's headline" {
  set_time_limit(240s)
  (width, height) = each((480, 235), (455, 210), (533, 290), (320, 210))
  tab = open_in_window(width, height)
  tab.set_reduced_motion(true)
  read_card(tab, "sales")
  expect_tall_and_in_view(tab, ".pad", width, height)
  draw_ramp(tab)
  expect_sales(tab, ramp)
  read_card(tab, "guess")
  expect_tall_and_in_view(tab, ".pad", width, height)
  draw_ramp(tab)
  expect tab.name_of(css(".prediction .dot.last")) == "You predicted 27% for December"
  read_card(tab, "13")
  expect_tall_and_in_view(tab, ".rates .plot", width, height)
}

test "a phone keeps all three charts, either way up" {
  set_time_limit(120s)
  (width, height) = each((390, 664), (844, 390))
  tab = open_in_window(width, height)
  tab.set_reduced_motion(true)
  for step in ["past", "sales", "guess", "13", "verdict", "play"] {
    read_card(tab, step)
    expect tab.bounding_boxes(css("#stage .plot")).size == 3
  }
}
