// What the address and the tab keep of the reader's drawings through a reload.
import random
import test_tabs { BrowserTab, css, open_blank_tab, open_tab, wait }
import ./helpers {
  choose_shape, draw, names, open_at_card, sales_shown, scroll_to_card, shapes_pressed,
  sketched_address,
}

with test_tabs

test "a sketch goes in the address without moving the page, and survives a reload" {
  tab = open_at_card("sales")
  before = tab.bounding_box(css("#step-sales"))
  draw(tab, [(0, 20.0)])
  wait(1s)
  expect tab.address() == sketched_address
  expect tab.bounding_box(css("#step-sales")) == before
  tab.reload()
  expect sales_shown(tab)[..2] == ["1,000", "2,900"]
  expect shapes_pressed(tab, "#step-sales") == ["My sketch"]
}

test "a sketch survives a reload that comes straight after the stroke" {
  tab = open_at_card("sales")
  draw(tab, [(0, 20.0)])
  tab.reload()
  expect sales_shown(tab)[0] == "1,000"
}

test "a reload while a shape is being tried doesn't lose the reader's own sketch" {
  tab = open_tab(sketched_address)
  choose_shape(tab, "#step-sales", "Level off")
  tab.reload()
  expect shapes_pressed(tab, "#step-sales") == ["Level off"]
  choose_shape(tab, "#step-sales", "My sketch")
  expect tab.address() == sketched_address
}

test "a prediction survives a reload, but a new tab starts with none" {
  tab = open_tab("/")
  tab.click("It stays at 8%")
  tab.reload()
  expect tab.has_text(css("#step-verdict .score"), "Over 12 months")
  expect open_tab("/").has_text(css("#step-verdict .score"), "You didn't make a prediction")
}

test "the reader can still draw and predict when the browser has no room to save" {
  tab = open_tab("/")
  tab.set_storage_full(true)
  scroll_to_card(tab, "sales")
  draw(tab, [(0, 20.0)])
  scroll_to_card(tab, "guess")
  draw(tab, [(0, 20.0), (1, 30.0), (2, 40.0)])
  expect shapes_pressed(tab, "#step-sales") == ["My sketch"]
  expect tab.has_text(css("#step-verdict .score"), "Over 3 months")
}

test "a saved prediction or sketch that's the wrong length is ignored" {
  tab = open_blank_tab()
  for key in ["prediction", "sketch"] { tab.store(:session, key, "[50]") }
  tab.visit("/")
  expect tab.is_disabled("Rub it out") and tab.count(css("#step-sales .shapes button")) == 4
}

// The sales, the sketch behind "My sketch" if there is one, and the prediction.
fn drawings(tab: BrowserTab) -> (List<Text>, List<Text?>, List<Text>) {
  own = "#step-sales .shapes > :nth-child(5) rect"
  heights = List.filled_by(tab.count(css(own)), i => {
    tab.attribute(css("{own}:nth-of-type({i + 1})"), "height")
  })

  (sales_shown(tab), heights, names(tab, ".prediction .dot"))
}

test "whatever the reader has drawn or rubbed out, a reload leaves it all as it was" {
  set_time_limit(240s)
  var rng = random.new(each(1, 2))
  var moves = ["sales", "sales", "guess", "guess", "Level off", "It stays at 8%", "Rub it out"]
  rng.shuffle(edit moves)
  tab = open_tab("/")
  for move in moves {
    if move is "sales" | "guess" {
      scroll_to_card(tab, move)
      draw(tab, List.filled_by(2, _ => (rng.below(12), F64(5 + rng.below(90)))))
    } else {
      button = css("#step-sales button, #step-guess button", text: move)
      if tab.is_enabled(button) { tab.click(button) }
    }

    scroll_to_card(tab, "verdict")
    before = drawings(tab)
    tab.reload()
    scroll_to_card(tab, "verdict")
    expect drawings(tab) == before
  }

  expect drawings(tab).1.size == 12
}
