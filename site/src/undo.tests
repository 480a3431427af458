// Back and Forward, which undo and redo one drawing of the sales.
import random
import test_tabs { BrowserTab, css, open_tab, wait }
import ./helpers {
  choose_shape, draw, draw_ramp, expect_sales, focused, go_on_to, hand_keys, open_at_card, opening,
  pad, ramp, sales_shown, scroll_to_card, shapes_pressed, sketched_address,
}
import ./rules/company { Plan }
import ./rules/shapes { Shape }

with test_tabs

test "Back leaves the page with the sales in its address, and Forward brings the sketch again" {
  tab = open_tab("/")
  tab.click("Scroll to begin ↓")
  wait(2s)
  scroll_to_card(tab, "sales")
  draw(tab, [(0, 20.0)])
  wait(1s)
  tab.back()
  wait(1s)
  expect not tab.address().contains("sales") and sales_shown(tab)[0] == "2,200"
  tab.forward()
  wait(1s)
  expect tab.address() == sketched_address and sales_shown(tab)[0] == "1,000"
}

test "a sketch that a stray stroke on a shape has replaced can be got back" {
  tab = open_at_card("sales")
  draw(tab, [(0, 20.0), (5, 50.0), (11, 80.0)])
  wait(1s)
  sketched = sales_shown(tab)
  choose_shape(tab, "#step-sales", "Level off")
  draw(tab, [(5, 50.0), (5, 80.0)])
  wait(1s)
  for _ in 0..2 { tab.back() }
  expect sales_shown(tab) == sketched
  expect shapes_pressed(tab, "#step-sales") == ["My sketch"]
}

// Goes by Tab to "Try another year", and takes the keys there.
fn take_keys_again(tab: BrowserTab) {
  for _ in 0..20 {
    if focused(tab) != "Draw new sales with the arrow keys" { tab.press("tab") }
  }

  tab.press("enter")
  expect tab.is_focused("Sales in 2027")
}

test "Back undoes a key pressed at another card, and not the drag before it" {
  set_time_limit(120s)
  tab = open_at_card("sales")
  draw_ramp(tab)
  take_keys_again(tab)
  for key in List.filled(11, "left") + ["pagedown"] { tab.press(key) }
  lowered: Plan = [500] + ramp[1..]
  expect_sales(tab, lowered)
  tab.back()
  expect_sales(tab, ramp)
  expect shapes_pressed(tab, "#step-play") == ["My sketch"]
  tab.back()
  expect_sales(tab, opening)
  for later in [ramp, lowered] {
    tab.forward()
    expect_sales(tab, later)
  }
}

test "with the keyboard alone, Back undoes the keys pressed at one card at a time" {
  set_time_limit(120s)
  tab = open_tab("/")
  go_on_to(tab, "Sales in 2027")
  for key in ["up", "up"] { tab.press(key) }
  take_keys_again(tab)
  for key in List.filled(11, "left") + ["right", "down"] { tab.press(key) }
  expect_sales(tab, [2300, 2850] + opening[2..])
  tab.back()
  expect_sales(tab, [2300] + opening[1..])
  tab.back()
  expect_sales(tab, opening)
}

type Move = stroke | shape | back | forward | reload

test "whatever the reader does, the page and its address agree, and Back finds all earlier sales" {
  set_time_limit(240s)
  var rng = random.new(each(1, 2))
  var moves = List.filled_by(15, i => Move.all[i % 5]) + [Move.stroke, Move.stroke, Move.shape]
  rng.shuffle(edit moves)
  tab = open_tab("/")
  var history: List<Plan> = [Shape.cool_off.plan()], at = 0
  for move in moves {
    var sales = history[at]
    match move {
      :stroke => {
        (column, thousands) = (rng.below(11), 1 + rng.below(4))
        scroll_to_card(tab, "sales")
        draw(tab, [(column, F64(thousands * 20)), (column + 1, 50.0)])
        (sales[column], sales[column + 1]) = (thousands * 1000, 2500)
      }
      :shape => {
        shape = Shape.all[rng.below(4)]
        choose_shape(tab, "#step-sales", shape.label)
        sales = shape.plan()
      }
      :back => if at > 0 {
        tab.back()
        at -= 1
        sales = history[at]
      }
      :forward => if at + 1 < history.size {
        tab.forward()
        at += 1
        sales = history[at]
      }
      :reload => tab.reload()
    }

    if sales != history[at] {
      at += 1
      history.truncate(at)
      history.push(sales)
    }

    wait(1s)
    expect_sales(tab, history[at])
  }

  expect at > 0
  for earlier in reverse history[..at] {
    tab.back()
    expect_sales(tab, earlier)
  }
}

// In the last two, a finger brushes the card partway through.
type Drawing =
  | drag
  | slide
  | tap
  | keys
  | clicked_shape
  | keyed_shape
  | brushed_slide
  | brushed_keys

fn brush_card(tab: BrowserTab) {
  tab.finger_down(css("#step-sales h2"), 10.0, 10.0, finger: 2)
  tab.cancel_touch()
}

// Changes the sales. Drawings that follow each other need different `turn`s, from 0 to 15.
fn make(tab: BrowserTab, drawing: Drawing, turn: Int) {
  height = F64(10 + turn * 5)
  match drawing {
    :drag => draw(tab, [(0, height), (3, height), (6, height)])
    :slide | :brushed_slide => {
      tab.finger_down(pad, 0.5, 100.0 - height)
      tab.finger_move(pad, 3.5, 100.0 - height)
      if drawing == :brushed_slide { tab.finger_down(css("#step-sales h2"), 9.0, 9.0, finger: 2) }
      tab.finger_move(pad, 6.5, 100.0 - height)
      tab.finger_up()
      if drawing == :brushed_slide { tab.finger_up(2) }
    }
    :tap => {
      tab.finger_down(pad, 0.5, 100.0 - height)
      tab.finger_up()
    }
    :keys | :brushed_keys => {
      hand_keys(tab, "sales")
      tab.press("down")
      if drawing == :brushed_keys { brush_card(tab) }
      for key in ["right", "down"] { tab.press(key) }
    }
    :clicked_shape | :keyed_shape => {
      shape = css("#step-sales button", text: Shape.all[1 + turn % 3].label)
      if drawing == :clicked_shape { tab.click(shape) } else { tab.press_in(shape, "enter") }
    }
  }
}

test "whichever drawing follows which, each Back undoes just one, and each Forward redoes one" {
  set_time_limit(600s)
  first = Drawing.all[each(0..Drawing.all.size)]
  tab = open_at_card("sales")
  var history = [tab.address()].map(address => address)
  for turn, drawing in Drawing.all.flat_map(second => [first, second]) {
    make(tab, drawing, turn)
    wait(1s)
    expect tab.address() != history.last()
    history.push(tab.address())
  }

  for earlier in reverse history[..history.size - 1] {
    tab.back()
    expect tab.address() == earlier
  }

  for later in history[1..] {
    tab.forward()
    expect tab.address() == later
  }
}

test "keys pressed after Back are a new drawing, though the chart has kept them" {
  tab = open_at_card("sales")
  draw_ramp(tab)
  hand_keys(tab, "sales")
  tab.press("up")
  tab.back()
  tab.press("down")
  expect_sales(tab, ramp[..11] + [4450])
  for earlier in [ramp, opening] {
    tab.back()
    expect_sales(tab, earlier)
  }
}

test "a shape or a key that changes nothing makes no sketch, and no step for Back" {
  tab = open_at_card("sales")
  for _ in 0..2 { choose_shape(tab, "#step-sales", "Keep climbing") }
  hand_keys(tab, "sales")
  for key in List.filled(11, "right") + ["up"] { tab.press(key) }
  expect tab.attribute(pad, "aria-valuetext") == "December: 5,000" and tab.count("My sketch") == 0
  tab.back()
  expect_sales(tab, opening)
}
