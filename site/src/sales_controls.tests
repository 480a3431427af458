import test_tabs { BrowserTab, css, open_tab }
import ./helpers { choose_shape, draw, open_at_card, pad, sales_shown, shapes_pressed }

with test_tabs

test "a quick stroke sets every month that it crosses, and the story follows it" {
  tab = open_at_card("sales")
  draw(tab, [(0, 20.0), (4, 60.0)])
  expect sales_shown(tab)[..6] == ["1,000", "1,500", "2,000", "2,500", "3,000", "4,100"]
  expect tab.has_text(css("#step-7 .account"), "1,500 were sold")
}

test "moving the pointer after letting go draws nothing" {
  tab = open_at_card("sales")
  draw(tab, [(0, 20.0)])
  tab.point_at(pad, 1.5, 90.0)
  expect sales_shown(tab)[..2] == ["1,000", "2,900"]
}

test "a stroke that leaves the chart stops at nothing sold, and that month has no rate" {
  tab = open_at_card("sales")
  draw(tab, [(11, 20.0), (12, -30.0)])
  expect sales_shown(tab)[10..] == ["1,900", "0"]
  expect tab.texts(css("#step-17 h3")) == ["No rate"]
}

test "a touch that's interrupted keeps what was drawn, and isn't joined to the next" {
  tab = open_at_card("sales")
  tab.finger_down(pad, 0.2, 80.0)
  tab.finger_move(pad, 0.8, 80.0)
  tab.cancel_touch()
  tab.point_at(pad, 5.5, 80.0)
  expect tab.attribute(pad, "aria-valuetext") == "June: 4,100"
  draw(tab, [(2, 40.0)])
  expect sales_shown(tab)[..4] == ["1,000", "2,900", "2,000", "4,100"]
}

test "two fingers don't draw a line between them" {
  tab = open_at_card("sales")
  tab.finger_down(pad, 0.2, 80.0)
  tab.finger_move(pad, 0.8, 80.0)
  tab.finger_down(pad, 3.5, 80.0, finger: 2)
  tab.finger_move(pad, 0.6, 70.0)
  tab.finger_up()
  tab.finger_up(2)
  expect sales_shown(tab)[..4] == ["1,000", "2,900", "3,600", "1,000"]
}

test "the arrow keys draw too" {
  tab = open_at_card("sales")
  for key in ["left", "up", "right", "pagedown", "down"] { tab.press_in(pad, key) }
  expect sales_shown(tab)[..3] == ["2,250", "2,350", "3,600"]
  expect tab.attribute(pad, "aria-valuetext") == "February: 2,350"
}

test "the keys stop at December, and at 0 and 5,000" {
  tab = open_at_card("sales")
  for _ in 0..7 { tab.press_in(pad, "pageup") }
  expect tab.attribute(pad, "aria-valuetext") == "January: 5,000"
  for _ in 0..12 { tab.press_in(pad, "right") }
  for _ in 0..4 { tab.press_in(pad, "pagedown") }
  expect tab.attribute(pad, "aria-valuetext") == "December: 0"
}

test "trying a shape doesn't lose the reader's own sketch" {
  tab = open_at_card("sales")
  draw(tab, [(0, 20.0)])
  choose_shape(tab, "#step-sales", "Level off")
  expect sales_shown(tab)[..4] == ["2,250", "3,000", "3,500", "3,500"]
  expect shapes_pressed(tab, "#step-sales") == ["Level off"]
  choose_shape(tab, "#step-sales", "My sketch")
  expect sales_shown(tab)[..2] == ["1,000", "2,900"]
}
