// Drawing the sales and the prediction, and scrolling without changing either. A coasting page and
// the middle button are tried by test/scrolling.mjs.
import test_tabs { BrowserTab, css, open_tab, wait }
import ./helpers {
  choose_shape, draw, draw_ramp, expect_sales, hand_keys, names, open_at_card, open_in_window,
  opening, pad, ramp, sales_shown, scroll_to_card, shapes_pressed,
}
import ./rules/company { Plan }

with test_tabs

// How far down the page has been scrolled.
fn scrolled(tab: BrowserTab) -> F64 { -tab.bounding_box(css("main")).y }

fn predicted(tab: BrowserTab) -> List<Int> {
  names(tab, ".prediction .dot").filter_map(name => {
    (try name.strip_prefix("You predicted ")).cut('%').0.to_int()
  })
}

// Everything that the page keeps of what the reader has drawn.
fn kept(tab: BrowserTab) -> (Text, Text?, Text?) {
  (tab.address(), tab.stored(:session, "sketch"), tab.stored(:session, "prediction"))
}

fn spoken_value(tab: BrowserTab) -> Text? { tab.attribute(pad, "aria-valuetext") }

// The mouse.

test "a quick stroke sets every month that it crosses, and the story follows it" {
  tab = open_at_card("sales")
  draw(tab, [(0, 20.0), (4, 60.0)])
  expect sales_shown(tab)[..6] == ["1,000", "1,500", "2,000", "2,500", "3,000", "4,100"]
  expect tab.has_text(css("#step-7 .account"), "1,500 were sold")
}

test "moving the pointer after letting go draws nothing" {
  tab = open_at_card("sales")
  draw(tab, [(0, 20.0)])
  tab.point_at(pad, 1.5, 90.0)
  expect sales_shown(tab)[..2] == ["1,000", "2,900"]
}

test "a stroke that leaves the chart stops at nothing sold, and that month has no rate" {
  tab = open_at_card("sales")
  draw(tab, [(11, 20.0), (12, -30.0)])
  expect sales_shown(tab)[10..] == ["1,900", "0"]
  expect tab.texts(css("#step-17 h3")) == ["No rate"]
}

test "the mouse draws straight up and down" {
  tab = open_at_card("sales")
  draw(tab, [(0, 20.0), (0, 80.0)])
  draw(tab, [(1, 80.0), (1, 20.0)])
  expect_sales(tab, [4000, 1000] + opening[2..])
}

// Fingers.

test "a touch that's interrupted keeps what was drawn, and isn't joined to the next" {
  tab = open_at_card("sales")
  tab.finger_down(pad, 0.2, 80.0)
  tab.finger_move(pad, 0.8, 80.0)
  tab.cancel_touch()
  tab.point_at(pad, 5.5, 80.0)
  expect spoken_value(tab) == "June: 4,100"
  draw(tab, [(2, 40.0)])
  expect sales_shown(tab)[..4] == ["1,000", "2,900", "2,000", "4,100"]
}

test "two fingers don't draw a line between them" {
  tab = open_at_card("sales")
  tab.finger_down(pad, 0.2, 80.0)
  tab.finger_move(pad, 0.8, 80.0)
  tab.finger_down(pad, 3.5, 80.0, finger: 2)
  tab.finger_move(pad, 0.6, 70.0)
  tab.finger_up()
  tab.finger_up(2)
  expect sales_shown(tab)[..4] == ["1,000", "2,900", "3,600", "1,000"]
}

fn open_on_phone(card: Str) -> BrowserTab {
  tab = open_in_window(390, 664, has_touch_screen: true)
  scroll_to_card(tab, card)
  tab
}

// Moves a finger through points, which are as for `draw`.
fn touch(tab: BrowserTab, points: [(Int, F64)]) {
  for i, (column, height) in points {
    (x, y) = (F64(column) + 0.5, 100.0 - height)
    if i == 0 { tab.finger_down(pad, x, y) } else { tab.finger_move(pad, x, y) }
  }

  tab.finger_up()
  wait(1s)
}

test "a swipe up from the prediction scrolls and leaves it alone, and a tap changes one month" {
  tab = open_on_phone("guess")
  touch(tab, [(0, 30.0), (11, 90.0)])
  (drawn, before) = (predicted(tab), scrolled(tab))
  expect drawn.size == 12 and (drawn[0], drawn[9], drawn[11]) == (9, 24, 27)
  touch(tab, [(9, 50.0), (9, 150.0)])
  expect predicted(tab) == drawn
  expect scrolled(tab) > before + 50.0
  scroll_to_card(tab, "guess")
  touch(tab, [(9, 66.7)])
  expect predicted(tab) == drawn[..9] + [20] + drawn[10..]
}

test "a swipe up from the sales scrolls, but a finger that starts sideways can go on upward" {
  tab = open_on_phone("sales")
  before = scrolled(tab)
  touch(tab, [(5, 20.0), (5, 90.0)])
  expect tab.address() == "/" and tab.count("My sketch") == 0
  expect_sales(tab, opening)
  expect scrolled(tab) > before + 50.0
  scroll_to_card(tab, "sales")
  touch(tab, [(0, 20.0), (2, 20.0), (2, 80.0)])
  expect_sales(tab, [1000, 1000, 4000] + opening[3..])
  tab.back()
  expect_sales(tab, opening)
}

type Outcome = nothing | draws | scrolls | both

table outcome_of(has_drawn: Bool, has_scrolled: Bool) -> Outcome {
  false | false => :nothing
  true  | false => :draws
  false | true  => :scrolls
  true  | true  => :both
}

// Puts a finger on the middle of the chart, and moves it through points that are pixels from there.
fn outcome(tab: BrowserTab, card: Str, path: [(F64, F64)]) -> Outcome {
  scroll_to_card(tab, card)

  // No path ends at this height, so whatever one draws is a change.
  draw(tab, [(0, 25.0), (11, 25.0)])
  (box, drawn) = (tab.bounding_box(pad), kept(tab))

  // New sales change the height of the cards above, so scrolling is judged by this card's place.
  before = tab.bounding_box(css("#step-{card}")).y

  // The stage's own coordinates stay good if the chart goes while the finger is down.
  (x, y) = (box.x + box.width / 2.0, box.y + box.height / 2.0)
  tab.finger_down(css("#stage"), x, y)
  for (right, down) in path { tab.finger_move(css("#stage"), x + right, y + down) }
  tab.finger_up()
  wait(1s)
  outcome_of(kept(tab) != drawn, not tab.bounding_box(css("#step-{card}")).y.is_near(before, 1.5))
}

test "on every chart, how a finger starts decides whether it draws or scrolls, and it never does both" {
  set_time_limit(600s)
  card = each("sales", "guess", "play")
  tab = open_on_phone(card)
  expect outcome(tab, card, []) == :draws
  for sign in [1.0, -1.0] {
    (near, far) = (sign * 12.0, sign * 60.0)

    // A fingertip often slips a little, as it taps or sets off.
    slip = sign * 4.0
    expect outcome(tab, card, [(0.0, slip)]) == :draws
    expect outcome(tab, card, [(slip, 0.0), (slip, far)]) == :scrolls
    for drift in [-25.0, 0.0, 25.0] {
      expect outcome(tab, card, [(drift, far), (90.0, far)]) == :scrolls
      expect outcome(tab, card, [(far, drift), (far, -90.0)]) == :draws
    }

    // These turn before the browser has made up its own mind.
    expect outcome(tab, card, [(near, 0.0), (near, far)]) == :draws
    expect outcome(tab, card, [(0.0, near), (far, near)]) is :scrolls | :nothing
    for across in [55.0, 60.0, 65.0] {
      expect outcome(tab, card, [(across, far)]) is :draws | :scrolls
    }
  }
}

test "two fingers that swipe up together scroll the page too" {
  tab = open_on_phone("sales")
  before = scrolled(tab)
  for finger in 1..=2 { tab.finger_down(pad, F64(finger * 4), 90.0, finger: finger) }

  for y in [80.0, 70.0, 60.0, 50.0, 40.0, 30.0, 20.0, 10.0] {
    for finger in 1..=2 { tab.finger_move(pad, F64(finger * 4), y, finger: finger) }
  }

  for finger in 1..=2 { tab.finger_up(finger) }
  expect tab.address() == "/" and scrolled(tab) > before
}

// Keys that draw.

test "the arrow keys draw too" {
  tab = open_at_card("sales")
  for key in ["left", "up", "right", "pagedown", "down"] { tab.press_in(pad, key) }
  expect sales_shown(tab)[..3] == ["2,250", "2,350", "3,600"]
  expect spoken_value(tab) == "February: 2,350"
}

test "the keys stop at December, and at 0 and 5,000" {
  tab = open_at_card("sales")
  for _ in 0..7 { tab.press_in(pad, "pageup") }
  expect spoken_value(tab) == "January: 5,000"
  for _ in 0..12 { tab.press_in(pad, "right") }
  for _ in 0..4 { tab.press_in(pad, "pagedown") }
  expect spoken_value(tab) == "December: 0"
}

test "the keys start a blank month of a prediction from 8%, stop at 0% and 30%, and ignore Ctrl" {
  tab = open_tab("/")
  hand_keys(tab, "guess")
  expect spoken_value(tab) == "January: blank"
  for (key, spoken) in [
    ("ctrl+up", "January: blank"),
    ("pageup", "January: 18%"),
    ("pageup", "January: 28%"),
    ("pageup", "January: 30%"),
    ("right", "February: blank"),
    ("pagedown", "February: 0%"),
  ] {
    tab.press(key)
    expect spoken_value(tab) == spoken
  }

  expect tab.texts(css("#step-verdict .score")) == [
    "Over 2 months, your prediction was off by 14.8 points on average. Your biggest miss was January, when you said 30% and it was 8.2%.",
  ]
}

// Keys that are meant to scroll.

// A line from 9% in January to 27% in December.
const climb = [9, 11, 12, 14, 16, 17, 19, 20, 22, 24, 25, 27]

test "Page Down scrolls on from a prediction that has just been dragged, and leaves it alone" {
  tab = open_at_card("guess")
  draw(tab, [(0, 30.0), (11, 90.0)])
  before = scrolled(tab)
  for _ in 0..3 { tab.press("pagedown") }
  wait(2s)
  expect predicted(tab) == climb
  expect scrolled(tab) > before + 600.0
  tab.reload()
  expect predicted(tab) == climb
}

test "a drag takes the keys away from the sales chart, and Back undoes the drag and then the keys" {
  tab = open_tab("/")
  hand_keys(tab, "sales")
  tab.press("up")
  raised: Plan = [2250] + opening[1..]
  expect_sales(tab, raised)
  draw_ramp(tab)
  before = scrolled(tab)
  for key in ["down", "down", "pagedown"] { tab.press(key) }
  wait(2s)
  expect_sales(tab, ramp)
  expect scrolled(tab) > before + 600.0
  for earlier in [raised, opening] {
    tab.back()
    expect_sales(tab, earlier)
  }
}

type Pointing = drag | click | right_click | tap | slide

fn point(tab: BrowserTab, way: Pointing) {
  match way {
    :drag => draw_ramp(tab)
    :click => tab.click(pad)
    :right_click => tab.right_click(pad)
    :tap => tab.tap(pad)
    :slide => {
      tab.finger_down(pad, 2.5, 40.0)
      tab.finger_move(pad, 8.5, 40.0)
      tab.finger_up()
    }
  }
}

test "after any pointer on any chart, each scrolling key scrolls, and changes no drawing" {
  set_time_limit(600s)
  (card, had_keys) = (each("sales", "guess", "play"), each(false, true))
  tab = open_tab("/")
  tab.set_reduced_motion(true)
  for way in Pointing.all {
    for (key, direction) in [("down", 1.0), ("up", -1.0), ("pagedown", 1.0), ("pageup", -1.0)] {
      if had_keys { hand_keys(tab, card) } else { scroll_to_card(tab, card) }
      point(tab, way)
      (drawn, before) = (kept(tab), scrolled(tab))
      tab.press(key)
      wait(300ms)
      expect kept(tab) == drawn
      expect (scrolled(tab) - before) * direction > 0.0
    }
  }
}

// The shapes and the hints.

test "trying a shape doesn't lose the reader's own sketch" {
  tab = open_at_card("sales")
  draw(tab, [(0, 20.0)])
  choose_shape(tab, "#step-sales", "Level off")
  expect sales_shown(tab)[..4] == ["2,250", "3,000", "3,500", "3,500"]
  expect shapes_pressed(tab, "#step-sales") == ["Level off"]
  choose_shape(tab, "#step-sales", "My sketch")
  expect sales_shown(tab)[..2] == ["1,000", "2,900"]
}

test "the sales chart has its hint until it's drawn on, whichever shape is chosen" {
  tab = open_at_card("sales")
  hint = css("#stage .sales .hint")
  expect tab.texts(hint) == ["✎ Draw here"]
  choose_shape(tab, "#step-sales", "Level off")
  expect tab.texts(hint) == ["✎ Draw here"]
  draw(tab, [(0, 20.0)])
  expect sales_shown(tab)[0] == "1,000" and tab.count(hint) == 0
  choose_shape(tab, "#step-sales", "Level off")
  expect tab.count(pad) == 1 and tab.count(hint) == 0
}

test "the prediction's chart has its hint whenever it's blank" {
  tab = open_at_card("guess")
  hint = css("#stage .rates .hint")
  expect tab.texts(hint) == ["✎ Draw here"]
  tab.click("It stays at 8%")
  expect tab.count(pad) == 1 and tab.count(hint) == 0
  tab.click("Rub it out")
  expect tab.texts(hint) == ["✎ Draw here"]
}
