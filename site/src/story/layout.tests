// How the stage and the cards fit windows of every shape.
import test_tabs { BoundingBox, BrowserTab, css, wait }
import ../helpers { draw_ramp, expect_sales, follow_link_to_card, open_in_window, pad, ramp }

with test_tabs

test "in a window of any shape, each step's charts can be read and drawn on beside its card" {
  set_time_limit(240s)
  (width, height) = each(
    (320, 460),
    (320, 568),
    (390, 750),
    (568, 320),
    (667, 375),
    (844, 390),
    (932, 430),
    (800, 540),
    (800, 550),
    (768, 1024),
    (1280, 400),
    (1920, 1080),
  )
  tab = open_in_window(width, height, address: "/#step-sales")
  for step in ["sales", "guess", "14", "play"] {
    if step != "sales" { follow_link_to_card(tab, step) }
    wait(2s)
    expect tab.count(css("#step-{step}.current")) == 1
    for plot in tab.bounding_boxes(css("#stage .plot")) {
      expect plot.height >= 20.0 and plot.y >= 0.0 and plot.y + plot.height <= F64(height)
    }

    if step is "sales" | "guess" { expect tab.bounding_box(pad).height >= 60.0 }
    expect not tab.bounding_box(css("#stage")).overlaps(tab.bounding_box(css(".current .words")))
    expect not tab.overflows_horizontally(css("html, #stage"))
  }
}

fn expect_tall_and_in_view(tab: BrowserTab, chart: Str, width: Int, height: Int) {
  box = tab.bounding_box(css("#stage {chart}"))
  expect box.height >= 50.0
  expect box.x >= 0.0 and box.x + box.width <= F64(width)
  expect box.y >= 0.0 and box.y + box.height <= F64(height)
}

test "zoomed far in, the reader can draw her sales and her prediction, and see August's headline" {
  set_time_limit(240s)
  (width, height) = each((480, 235), (455, 210), (533, 290), (320, 210))
  tab = open_in_window(width, height)
  tab.set_reduced_motion(true)
  follow_link_to_card(tab, "sales")
  expect_tall_and_in_view(tab, ".pad", width, height)
  draw_ramp(tab)
  expect_sales(tab, ramp)
  follow_link_to_card(tab, "guess")
  expect_tall_and_in_view(tab, ".pad", width, height)
  draw_ramp(tab)
  expect tab.name_of(css(".prediction .dot.last")) == "You predicted 27% for December"
  follow_link_to_card(tab, "13")
  expect_tall_and_in_view(tab, ".rates .plot", width, height)
}

test "a phone keeps all three charts, either way up" {
  set_time_limit(120s)
  (width, height) = each((390, 664), (844, 390))
  tab = open_in_window(width, height)
  tab.set_reduced_motion(true)
  for step in ["past", "sales", "guess", "13", "verdict", "play"] {
    follow_link_to_card(tab, step)
    expect tab.bounding_boxes(css("#stage .plot")).size == 3
  }
}

test "a short window leaves out the piles, and then all but the card's own chart" {
  set_time_limit(120s)
  (height, card, charts) = each(
    (300, "13", "Mattresses sold, Mattresses sent back, Headline return rate"),
    (280, "13", "Mattresses sold, Headline return rate"),
    (230, "13", "Headline return rate"),
    (230, "play", "Mattresses sold"),
  )
  tab = open_in_window(640, height)
  tab.set_reduced_motion(true)
  follow_link_to_card(tab, card)
  expect tab.texts(css("#stage figcaption b")).join(", ") == charts
}

const labels = "#stage :is(.date, dt, dd, figcaption > *, .gridline span, .axis span, .axis small, .count, .dot span, .truth b, .hint)"

// Boxes that only touch can overlap by a rounding error.
fn shrunk(box: BoundingBox) -> BoundingBox {
  BoundingBox { x: box.x + 0.2, y: box.y + 0.2, width: box.width - 0.4, height: box.height - 0.4 }
}

fn expect_labels_apart(tab: BrowserTab) {
  (stage, boxes) = (tab.bounding_box(css("#stage")), tab.bounding_boxes(css(labels)).map(shrunk))
  for i, box in boxes {
    expect box.y >= stage.y and box.y + box.height <= stage.y + stage.height
    expect boxes[..i].filter(other => other.overlaps(box)) == []
  }
}

// The card's first two lines are clear of the stage, and so are its last two after scrolling on.
fn expect_readable(tab: BrowserTab, step: Str, height: Int) {
  words = css("#step-{step}.current .words")
  (stage, start) = (tab.bounding_box(css("#stage")), tab.bounding_box(words))
  expect not start.overlaps(stage) and 0.0 <= start.y <= F64(height) - 45.0
  hidden = start.y + start.height - F64(height)
  if hidden <= 0.0 { return }
  tab.scroll_by(css("#stage .date"), 0.0, hidden.ceil())
  wait(100ms)
  end = tab.bounding_box(words)
  expect end.y + end.height <= F64(height) + 1.0
  expect not BoundingBox { ..end, y: end.y + end.height - 45.0, height: 45.0 }.overlaps(stage)
}

test "from 320 by 210 up, each card can be read, its chart is 50 high, and no labels overlap" {
  set_time_limit(900s)

  // The layout changes between 543 and 544 across, and at 897.
  width = each(320, 543, 544, 897)
  tab = open_in_window(width, 800)
  tab.set_reduced_motion(true)

  // These have three-figure counts side by side, and headlines at all heights of their chart.
  tab.visit("/?sales=5000-5000-5000-5000-5000-2500-2500-2000-1300-100-0-50")
  tab.click("It stays at 8%")
  for height in [210, 240, 265, 296, 353, 400, 436, 545] {
    tab.resize(width, height)
    for step in ["past", "sales", "guess", "6", "10", "11", "13", "14", "15", "verdict", "play"] {
      follow_link_to_card(tab, step)
      chart = if step is "sales" | "play" { ".sales .plot" } else { ".rates .plot" }
      expect_tall_and_in_view(tab, chart, width, height)
      expect tab.bounding_boxes(css("#stage .axis")).size == 1
      expect_labels_apart(tab)
      expect not tab.overflows_horizontally(css("html, #stage, .current .words"))
      expect_readable(tab, step, height)
    }
  }
}
