// A reader who has no mouse.
import test_tabs { BoundingBox, BrowserTab, css, open_tab, wait }
import ./helpers {
  choose_shape, focused, go_on_to, go_onward, hand_keys, open_in_window, pad, sales_shown,
  scroll_to_card,
}

with test_tabs

const sales_chart = "Sales in 2027"
const prediction_chart = "Your prediction of the headline rate"

test "Tab and Enter lead to the sales, the prediction, the sales again and then the books" {
  set_time_limit(120s)
  tab = open_in_window(each(1280, 390), 800)
  go_on_to(tab, sales_chart)
  tab.press("up")
  expect sales_shown(tab)[0] == "2,250"
  go_on_to(tab, prediction_chart)
  tab.press("up")
  expect tab.name_of(css(".prediction .dot")) == "You predicted 9% for January"
  go_on_to(tab, sales_chart)
  wait(2s)
  expect tab.texts(css(".step.current .kicker")) == ["Try another year"]
  expect focused(tab) == sales_chart
  go_on_to(tab, "Date of the books")
}

// The forecast table can be taller than the window, and then it has to fill it.
fn is_in_window(box: BoundingBox, height: Int) -> Bool {
  showing = min(box.y + box.height, F64(height)) - max(box.y, 0.0)
  showing >= min(box.height, F64(height)) - 1.0
}

// What has the focus can be seen, and isn't under something that's pinned to the top of the window.
fn expect_focus_in_view(tab: BrowserTab, height: Int) {
  wait(2s)
  box = tab.bounding_box(css(":focus"))
  expect is_in_window(box, height)
  for (scrolled, pinned) in [(".cards", "#stage"), (".triangle-sheet", "#ledger .controls")] {
    if tab.count(css("{scrolled} :focus")) > 0 {
      expect not box.overlaps(tab.bounding_box(css(pinned)))
    }
  }
}

test "in a window of any shape, Tab and Shift+Tab keep to the page's order, with each stop in view" {
  set_time_limit(900s)
  (width, height) = each((320, 210), (320, 460), (390, 800), (844, 390), (1280, 800))
  tab = open_in_window(width, height)

  // This brings out every button that the cards and the race have.
  tab.press_in("Open the books", "enter")
  tab.press_in("It stays at 8%", "enter")
  tab.press_in(css("#step-sales button", text: "Level off"), "enter")
  tab.focus("Scroll to begin ↓")
  var stops = [focused(tab)].map(name => name), cards_drawn_from = List<Text>()
  while stops.last() != "Copy a link to these sales" {
    expect stops.size < 130
    go_onward(tab)
    expect_focus_in_view(tab, height)
    if tab.count(css(".pad:focus")) == 0 {
      stops.push(focused(tab))
      continue
    }

    cards_drawn_from.append(tab.texts(css(".step.current .kicker")))
    expect tab.texts(css("#stage .keys")).join("").contains("arrow keys")
    expect is_in_window(tab.bounding_box(css("#stage .keys")), height)
    tab.press("right")
    expect (tab.attribute(css(":focus"), "aria-valuetext") else "").starts_with("February")
    tab.press("shift+tab")
    expect focused(tab) == stops.last()
    expect_focus_in_view(tab, height)
    tab.press("enter")
    tab.press("tab")
    expect_focus_in_view(tab, height)
    stops.push(focused(tab))
  }

  expect cards_drawn_from == ["Your turn", "Your turn again", "Try another year"]
  for earlier in reverse stops[..stops.size - 1] {
    tab.press("shift+tab")
    expect focused(tab) == earlier
    expect_focus_in_view(tab, height)
  }
}

test "Tab goes on from the card being read, when a chart has been clicked or given the keys" {
  set_time_limit(240s)
  is_clicked = each(true, false)
  (chart_at, reading, next_stop) = each(
    ("sales", "sales", if is_clicked { "#step-sales" } else { "#step-guess" }),
    ("sales", "guess", "#step-guess"),
    ("guess", "play", "#step-play"),
    ("guess", "sales", "#step-sales"),
    ("guess", "10", "#step-play"),
    ("play", "verdict", "#step-play"),
    ("play", "play", if is_clicked { "#step-play" } else { "#ledger" }),
  )
  tab = open_in_window(1280, 800)
  scroll_to_card(tab, chart_at)
  if is_clicked { tab.click(pad) } else { hand_keys(tab, chart_at) }
  scroll_to_card(tab, reading)
  wait(2s)
  expect tab.count(css("#step-{reading}.current")) == 1
  tab.press("tab")
  expect tab.count(css("{next_stop} :focus")) == 1
}

test "the focus stays on Replay and Pause as one turns into the other" {
  tab = open_tab("/")
  tab.press_in("Replay", "enter")
  expect tab.is_focused("Pause")
  wait(800ms)
  tab.press("enter")
  wait(3s)
  expect tab.is_focused("Replay")
  expect tab.attribute("Date of the race", "aria-valuetext") == "January 31, 2027"
  tab.press("enter")
  wait(10s)
  expect tab.is_focused("Replay")
  expect tab.attribute("Date of the race", "aria-valuetext") == "December 31, 2027"
}

test "the focus stays in the card of a button that's disabled or removed by being pressed" {
  (card, label) = each(
    ("#step-guess", "Rub it out"),
    ("#step-guess", "Bring those sales back"),
    ("#step-verdict", "Bring those sales back"),
  )
  tab = open_tab("/")
  tab.click("It stays at 8%")
  choose_shape(tab, "#step-sales", "Level off")
  tab.press_in(css("{card} button", text: label), "enter")
  wait(1s)
  expect tab.count(css("{card} :focus:not(:disabled)")) == 1
}

// Leaves a prediction for other sales, so that every card has all of its buttons, without
// scrolling.
fn bring_out_every_button(tab: BrowserTab) {
  for label in ["Boom, then cool", "It stays at 8%", "Level off"] {
    tab.fire_event(css("#step-sales button, #step-guess button", text: label), "click")
  }
}

test "Enter on any button leaves the focus on it or in its card, and the page doesn't jump" {
  set_time_limit(600s)
  (width, height) = each((320, 460), (390, 800), (1280, 800))
  tab = open_in_window(width, height)
  bring_out_every_button(tab)
  var pressed = Set<Text>()
  for _ in 0..130 {
    if pressed.has("Copy a link to these sales") { break }
    tab.press("tab")
    wait(2s)
    if tab.count(css("button:focus")) == 0 { continue }
    name = focused(tab)
    pressed.add(name)
    if name.ends_with("with the arrow keys") { continue }

    is_in_card = tab.count(css(".step :focus")) > 0
    card = if is_in_card { tab.attribute(css(".step:has(:focus)"), "id") } else { none }
    place = css(if card is some(id) { "#{id}" } else { ":focus" })
    before = tab.bounding_box(place)
    tab.press("enter")
    wait(2s)
    expect tab.count(css(":focus:not(:disabled)")) == 1
    expect tab.bounding_box(place).y.is_near(before.y, 1.5)
    if card is some(id) {
      expect tab.count(css("#{id} :focus")) == 1
      bring_out_every_button(tab)
      tab.focus(css("#{id} button", text: name))
    } else {
      expect focused(tab) == name
        or (name is "Replay" | "Pause" and focused(tab) is "Replay" | "Pause")
    }
  }

  for name in [
    "Rub it out",
    "Bring those sales back",
    "Spoil May",
    "Open the books",
    "Copy a link to these sales",
  ] {
    expect pressed.has(name)
  }

  expect pressed.has("Replay") or pressed.has("Pause")
}
