import test_tabs { BoundingBox, BrowserTab, css, open_tab, wait }
import ../helpers {
  draw, expect_sales_marked, headings_for, names, open_with_sales, panel_headings, ragged,
  scroll_to_card, with_another_future,
}
import ../rules/company { BadMonth, Company }
import ../rules/model { Model }
import ../rules/quality { Fault, Quality }
import ../rules/shapes { Shape }

with test_tabs

fn outcomes(tab: BrowserTab) -> List<Text> { tab.texts(css(".outcome")) }

fn result(tab: BrowserTab) -> Text { tab.texts(css("#result h3")).join("") }

fn date(tab: BrowserTab) -> Text { tab.attribute("Date of the race", "aria-valuetext") else "" }

// The points of a lane's solid line, and then those of its dotted one.
fn lines(tab: BrowserTab, lane: Str) -> List<List<Text>> {
  ["actual", "without"].map(line => {
    path = tab.attribute(css("#lane-{lane} .{line} path"), "d") else ""
    path.replace("M", "L").split('L').list()[1..].map(point => "{point}")
  })
}

// Whether each of the three lanes has such a mark.
fn lanes_with(tab: BrowserTab, mark: Str) -> List<Bool> {
  ["headline", "finished", "forecast"].map(lane => tab.count(css("#lane-{lane} {mark}")) > 0)
}

fn spoil_and_finish(month: Str) -> BrowserTab {
  tab = open_tab("/")
  tab.click("Spoil {month}")
  tab.type("Date of the race", "17")
  tab
}

test "with no bad month, the slump gives the headline three false alarms" {
  tab = open_tab("/")
  expect outcomes(tab) == ["3 false alarms", "0 false alarms", "0 false alarms"]
  expect tab.count(css(".ring")) == 0
}

test "a bad March plays out a month at a time, and the forecast wins" {
  tab = open_tab("/")
  tab.click("Spoil March")
  expect date(tab) == "February 28, 2027"
  expect result(tab) == "The bad mattresses haven't been sold yet."
  wait(800ms)
  expect result(tab) == "The forecast noticed first."
  expect outcomes(tab) == ["Nothing yet", "Nothing yet", "Noticed in March, the same month"]
  expect tab.count(css("#lane-forecast .actual .dot")) == 5
  expect tab.count(css(".ring")) == 1 and tab.count(css(".outcome.noticed")) == 1
  expect tab.count(css("#race .sales-bar.planned")) == 9
  expect tab.count(css("#race .sales-bar.incomplete")) == 4

  wait(10s)
  expect date(tab) == "December 31, 2027"
  expect outcomes(tab) == [
    "Noticed in June, 3 months later",
    "Noticed in July, 4 months later",
    "Noticed in March, the same month",
  ]
  expect tab.texts(css(".lane .dot span")) == ["19.8%", "35.0%", "35.1%"]
  expect tab.count(css("#lane-forecast .winner")) == 1 and tab.count(css(".winner")) == 1
}

test "the dotted line is the year without the bad month, which the story still shows" {
  tab = open_tab("/")
  (actual, without) = (css("#lane-headline .actual path"), css("#lane-headline .without path"))
  sound_year = tab.attribute(actual, "d")
  tab.click("Spoil March")
  tab.type("Date of the race", "17")
  expect tab.attribute(without, "d") == sound_year and tab.attribute(actual, "d") != sound_year
  expect tab.texts(css("#step-11 h3")) == ["13.0%"]
}

test "weak springs stay hidden until May, and a milder fault slips past the headline" {
  tab = spoil_and_finish("March")
  tab.click("Weak springs")
  expect result(tab) == "The headline and the forecast noticed together."
  expect outcomes(tab)[2] == "Noticed in May, 2 months later"
  tab.type("Share of the bad month that comes back", "20")
  expect tab.texts(css("#lane-finished .dot span")) == ["20.0%"]
  expect outcomes(tab)[0] == "Rang, but would have anyway"
}

test "another fault or share changes the readings, and leaves the date alone" {
  tab = open_tab("/")
  tab.click("Spoil May")
  tab.type("Date of the race", "12")
  captions = css(".lane figcaption b")
  expect tab.texts(captions)
    == ["The headline: 22.8%", "Finished trials: 14.0%", "The forecast: 34.9%"]
  tab.click("Weak springs")
  expect tab.texts(captions)
    == ["The headline: 25.9%", "Finished trials: 14.0%", "The forecast: 26.0%"]
  tab.type("Share of the bad month that comes back", "40")
  expect tab.texts(captions)
    == ["The headline: 28.0%", "Finished trials: 14.0%", "The forecast: 28.9%"]
  wait(2s)
  expect date(tab) == "July 31, 2027"
}

test "a headline that's off its lane is an arrowhead, with the rate that the triangle gives" {
  tab = open_with_sales(List.filled(11, 2000) + [500])
  expect tab.texts(css("#lane-headline .dot.beyond")) == ["51.6%"]
  expect outcomes(tab)[0] == "1 false alarm"
  expect panel_headings(tab) == headings_for("December 2027")
  expect tab.texts(css(".down .division")) == ["258 ÷ 500 = 51.6%"]
  expect tab.texts(css(".headlines .in-column")) == ["52%"]
}

test "a late fault in December isn't noticed by anyone" {
  tab = spoil_and_finish("December")
  tab.click("Weak springs")
  expect result(tab) == "Nobody noticed all year."
  expect outcomes(tab).all(text => text == "Hadn't noticed by the year's end")
}

test "weak springs aren't noticed in the month that they're sold, even with the headline at 18%" {
  tab = open_with_sales([150, 100, 0, 50, 150, 50, 50, 150, 150, 50, 150, 50])
  tab.click("Spoil July")
  tab.click("Weak springs")
  tab.type("Share of the bad month that comes back", "20")
  tab.type("Date of the race", "12")
  expect result(tab) == "Nobody has noticed yet."
  expect tab.texts(css("#lane-headline .dot span")) == ["18.0%"]
}

test "weak springs in January don't make January's headline look better" {
  tab = spoil_and_finish("January")
  tab.click("Weak springs")
  tab.type("Share of the bad month that comes back", "22")
  tab.type("Date of the race", "6")
  expect tab.texts(css("#lane-headline .dot span")) == ["8.2%"]
  expect tab.texts(css("#step-6 h3")) == ["8.2%"]
}

test "Pause and the slider stop the replay, and another month starts it again" {
  tab = open_tab("/")
  tab.click("Spoil March")
  wait(800ms)
  tab.click("Pause")
  wait(3s)
  expect date(tab) == "March 31, 2027"
  tab.click("Replay")
  tab.click(css(`.target[data-tip="Spoil June"]`))
  wait(800ms)
  expect date(tab) == "June 30, 2027"
  tab.type("Date of the race", "7")
  wait(3s)
  expect date(tab) == "February 28, 2027"
}

test "pressing the bad month again takes it out, even during the replay" {
  tab = open_tab("/")
  tab.click("Spoil March")
  tab.click("Spoil March")
  wait(3s)
  expect date(tab) == "December 31, 2027" and outcomes(tab)[0] == "3 false alarms"
}

test "a bad month that sells nothing has nothing to notice" {
  tab = spoil_and_finish("March")
  scroll_to_card(tab, "play")
  draw(tab, [(2, 0.4)])
  expect tab.texts(css("#result")) == ["Nothing is sold in March, so there's nothing to notice."]
  expect tab.count(css(".ring")) == 0
}

test "the band lies over the bad month on every chart, and the ring is where it was noticed" {
  tab = spoil_and_finish("March")
  march = tab.bounding_box(css("#race .axis > :nth-child(9)"))
  bands = tab.bounding_boxes(css("#race .band"))
  expect bands.size == 4 and bands.all(band => band.x.is_near(march.x, 1.0))
  june = tab.bounding_box(css(`#lane-headline [aria-label="June 2027: 19.8%"]`))
  expect tab.bounding_box(css("#lane-headline .ring")).overlaps(june)
}

test "on every date, the solid and the dotted lines stop at that date" {
  set_time_limit(120s)
  tab = spoil_and_finish("March")

  // The last two measures have no reading until July's trials have ended, in November.
  for (lane, first) in [("headline", 0), ("finished", 4), ("forecast", 4)] {
    tab.type("Date of the race", "17")
    whole_year = lines(tab, lane)
    expect whole_year.all(points => points.size == 18 - first)
    for viewed in 5..17 {
      tab.type("Date of the race", "{viewed}")
      expect lines(tab, lane) == whole_year.map(points => points[..=viewed - first].map(it => it))
    }
  }
}

test "a measure is marked as a winner from the month in which it noticed, and not before" {
  set_time_limit(120s)
  tab = spoil_and_finish("March")
  tab.click("Weak springs")
  (may, july) = (10, 12)
  for viewed in 5..18 {
    tab.type("Date of the race", "{viewed}")
    expect lanes_with(tab, ".winner") == [viewed >= may, false, viewed >= may]
    expect lanes_with(tab, ".noticed") == [viewed >= may, viewed >= july, viewed >= may]
    expect lanes_with(tab, ".ring") == lanes_with(tab, ".noticed")
    expect result(tab) == match viewed {
      5..=7 => "The bad mattresses haven't been sold yet."
      8..=9 => "Nobody has noticed yet."
      else => "The headline and the forecast noticed together."
    }

    // Until it notices, a lane is labeled with its reading on this date.
    labeled = if viewed < july { viewed } else { july }
    expect tab.name_of(css("#lane-finished .dot:has(span)")).starts_with(model.name_of(labeled))
    expect tab.count(css("#race .axis > .current:nth-child({viewed + 1})")) == 1
  }
}

test "on every date, the race has the plain model's readings and incomplete months" {
  set_time_limit(120s)
  tab = open_with_sales(ragged)
  tab.click("Spoil April")
  tab.click("Weak springs")
  tab.type("Share of the bad month that comes back", "40")
  whole =
    Company(ragged, BadMonth { month: 9, quality: Quality { percent: 40, fault: :weak_springs } })
  var dots = List.filled(3, List<Text>())
  for viewed in 0..18 {
    known = Model(whole, viewed)
    readings = known.readings()
    for lane, reading in readings {
      if reading is some(rate) { dots[lane].push("{model.name_of(viewed)}: {rate}") }
    }

    // The race's slider starts at the end of 2026.
    if viewed < 5 { continue }
    tab.type("Date of the race", "{viewed}")
    expect_sales_marked(tab, "#race", known)
    for lane, name in ["headline", "finished", "forecast"] {
      expect tab.count(css("#lane-{name} .actual .dot")) == dots[lane].size
      if readings[lane] is some(rate) { expect lane_words(tab, name).has(rate) }
      if viewed == 17 { expect names(tab, "#lane-{name} .actual .dot") == dots[lane] }
    }
  }
}

// The words and figures that a lane shows without being hovered over.
fn lane_words(tab: BrowserTab, lane: Str) -> List<Text> {
  tab.texts(css("#lane-{lane}")).join(" ").words().list().map(word => "{word}")
}

test "the slider alone finds what the forecast read after it had noticed" {
  tab = spoil_and_finish("March")
  tab.type("Date of the race", "12")
  expect lane_words(tab, "forecast").has("14.5%")
}

test "false alarms are counted as they ring, and not ahead of the date" {
  tab = open_tab("/")

  // The headline is over 18% in August, September and October.
  for (viewed, count) in [(12, "0 false alarms"), (13, "1 false alarm"), (14, "2 false alarms")] {
    tab.type("Date of the race", "{viewed}")
    expect outcomes(tab)[0] == count
  }

  tab.click("Spoil August")
  tab.type("Date of the race", "12")
  expect outcomes(tab)[0] == "Nothing yet"
  tab.type("Date of the race", "13")
  expect outcomes(tab)[0] == "Rang, but would have anyway"
}

test "the race's lanes and result give away nothing that's sold after its date" {
  set_time_limit(120s)
  may = 10
  shown = [ragged, with_another_future(ragged, may)].map(plan => {
    tab = open_with_sales(plan)
    tab.click("Spoil April")
    tab.type("Date of the race", "{may}")
    (
      tab.texts(css("#result, .lane")),
      ["headline", "finished", "forecast"].map(lane => lines(tab, lane)),
    )
  })

  expect shown[0].0.size == 4 and shown[0] == shown[1]
}

fn bottom_of(box: BoundingBox) -> F64 { box.y + box.height }

test "the alarm is drawn at 18%, on the scale that the readings use" {
  tab = spoil_and_finish("March")
  floor = bottom_of(tab.bounding_box(css("#lane-finished .plot")))
  ring = tab.bounding_box(css("#lane-finished .ring"))
  height_of_35 = floor - (ring.y + ring.height / 2.0)
  height_of_alarm = floor - bottom_of(tab.bounding_box(css("#lane-finished .alarm")))
  expect (height_of_alarm / height_of_35 * 35.0).is_near(18.0, 0.5)
}

test "a headline of 740 in 4,100 rings, and is written as just over 18%" {
  tab = open_tab("/")
  tab.click("Spoil May")
  tab.type("Date of the race", "11")
  expect tab.texts(css("#lane-headline figcaption b")) == ["The headline: just over 18%"]
  expect tab.texts(css("#lane-headline .dot span")) == ["just over 18%"]
  expect outcomes(tab)[0] == "Noticed in June, 1 month later"
}

test "a headline of 756 in 4,200 is exactly 18%, and doesn't ring" {
  tab = open_tab("/")
  tab.click("Spoil April")
  tab.type("Share of the bad month that comes back", "39")
  tab.type("Date of the race", "10")
  expect tab.texts(css("#lane-headline figcaption b")) == ["The headline: 18.0%"]
  expect tab.texts(css("#lane-headline .dot span")) == ["18.0%"]
  expect outcomes(tab)[0] == "Nothing yet"
}

test "a reading just over the alarm is written so in its caption, label, tooltip and spoken name" {
  set_time_limit(120s)
  (shape, month, fault, percent, lane, viewed, labeled) = each(
    (Shape.level_off, 16, Fault.hard_foam, 30, 0, 17, "just over 18%"),
    (Shape.keep_climbing, 13, Fault.hard_foam, 37, 0, 16, "just over 18%"),
    // The label stays on the earlier month in which this one noticed.
    (Shape.cool_off, 6, Fault.weak_springs, 26, 2, 10, "20.0%"),
    (Shape.level_off, 14, Fault.weak_springs, 21, 2, 16, "just over 18%"),
  )
  whole = Company(shape.plan(), BadMonth { month, quality: Quality { percent, fault } })
  expect Model(whole, viewed).readings()[lane] == "just over 18%"

  tab = open_with_sales(shape.plan())
  tab.click("Spoil {calendar.name(month)}")
  tab.click(describe(fault).0)
  tab.type("Share of the bad month that comes back", "{percent}")
  tab.type("Date of the race", "{viewed}")
  figure = "#lane-{["headline", "finished", "forecast"][lane]}"
  expect tab.texts(css("{figure} figcaption b"))[0].ends_with(": just over 18%")
  expect tab.texts(css("{figure} .dot span")) == [labeled]
  for attribute in ["aria-label", "data-tip"] {
    expect tab.attribute(css("{figure} .dot:last-child"), attribute)
      == "{model.name_of(viewed)}: just over 18%"
  }

  // The longer words have to fit on a small phone.
  tab.resize(320, 568)
  (label, sheet) = (tab.bounding_box(css("{figure} .dot span")), tab.bounding_box(css(".track")))
  expect label.x + label.width <= sheet.x + sheet.width
}

test "a false alarm is written as just over 18% too, but the story still says 18.0%" {
  tab = open_with_sales([2200, 2900, 3600, 4100, 4200, 4100, 3400, 2600, 2600, 1900, 1900, 1900])
  tab.type("Date of the race", "14")
  expect tab.texts(css("#lane-headline .dot span")) == ["just over 18%"]
  expect tab.texts(css("#step-14 h3")) == ["18.0%"]
  scroll_to_card(tab, "14")
  expect tab.texts(css("#stage .headline .dot span")) == ["18.0%"]
}

test "neither a reload nor a link keeps the bad month" {
  tab = spoil_and_finish("March")
  expect tab.address() == "/" and tab.count(css("#race .band")) == 4
  tab.reload()
  expect tab.count(css("#race .band")) == 0
}
