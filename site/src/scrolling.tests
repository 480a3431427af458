// Trying to scroll never changes the reader's sales or her prediction.
import test_tabs { BrowserTab, css, open_tab, wait }
import ./helpers { draw, draw_ramp, expect_sales, hand_keys, names, opening, ramp, scroll_to_step }
import ./rules/company { Plan }

with test_tabs

// A line from 9% in January to 27% in December.
const climb = [9, 11, 12, 14, 16, 17, 19, 20, 22, 24, 25, 27]

fn pad() -> Text { css("#stage .pad") }

// How far down the page has been scrolled.
fn scrolled(tab: BrowserTab) -> F64 { -tab.bounding_box(css("main")).y }

fn predicted(tab: BrowserTab) -> List<Int> {
  names(tab, ".prediction .dot").filter_map(name => {
    (try name.strip_prefix("You predicted ")).cut('%').0.to_int()
  })
}

test "Page Down scrolls on from a prediction that has just been dragged, and leaves it alone" {
  tab = open_tab("/")
  scroll_to_step(tab, "guess")
  draw(tab, pad(), [(0, 30.0), (11, 90.0)])
  before = scrolled(tab)
  for _ in 0..3 { tab.press("pagedown") }
  wait(2s)
  expect predicted(tab) == climb
  expect scrolled(tab) > before + 600.0
  tab.reload()
  expect predicted(tab) == climb
}

test "a drag takes the keys away from the sales chart, and Back undoes the drag and then the keys" {
  tab = open_tab("/")
  hand_keys(tab, "sales")
  tab.press("up")
  raised: Plan = [2250] + opening[1..]
  expect_sales(tab, raised)
  draw_ramp(tab)
  before = scrolled(tab)
  for key in ["down", "down", "pagedown"] { tab.press(key) }
  wait(2s)
  expect_sales(tab, ramp)
  expect scrolled(tab) > before + 600.0
  for earlier in [raised, opening] {
    tab.back()
    expect_sales(tab, earlier)
  }
}

// Everything that the page keeps of what the reader has drawn.
fn kept(tab: BrowserTab) -> (Text, Text?, Text?) {
  (tab.address(), tab.stored(:session, "sketch"), tab.stored(:session, "prediction"))
}

type Pointing = drag | click | right_click | tap | slide

fn point(tab: BrowserTab, way: Pointing) {
  match way {
    :drag => draw_ramp(tab)
    :click => tab.click(pad())
    :right_click => tab.right_click(pad())
    :tap => tab.tap(pad())
    :slide => {
      tab.finger_down(pad(), 2.5, 40.0)
      tab.finger_move(pad(), 8.5, 40.0)
      tab.finger_up()
    }
  }
}

test "after any pointer on any chart, each scrolling key scrolls, and changes no drawing" {
  set_time_limit(600s)
  (card, had_keys) = (each("sales", "guess", "play"), each(false, true))
  tab = open_tab("/")
  tab.set_reduced_motion(true)
  for way in Pointing.all {
    for (key, direction) in [("down", 1.0), ("up", -1.0), ("pagedown", 1.0), ("pageup", -1.0)] {
      if had_keys { hand_keys(tab, card) } else { scroll_to_step(tab, card) }
      point(tab, way)
      (drawn, before) = (kept(tab), scrolled(tab))
      tab.press(key)
      wait(300ms)
      expect kept(tab) == drawn
      expect (scrolled(tab) - before) * direction > 0.0
    }
  }
}
