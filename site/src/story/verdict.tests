import random
import test_tabs { BrowserTab, css, open_blank_tab, open_tab, wait }
import ../helpers { choose_shape, draw, open_at_card, pad, scroll_to_card, shapes_pressed }
import ../rules/company { Company, Plan }
import ../rules/link
import ../rules/model { Fraction, Model }
import ../rules/rate { Rate }
import ../rules/shapes { Shape }

with test_tabs

fn verdict_shown(tab: BrowserTab) -> Text { tab.texts(css("#step-verdict .score")).join("") }

test "the true rate and 2027's headlines stay off the stage while the reader predicts" {
  tab = open_at_card("guess")
  expect tab.count(css("#stage .headline .dot")) == 6 and tab.count(css("#stage .truth")) == 0
  scroll_to_card(tab, "verdict")
  expect tab.count(css("#stage .headline .dot")) == 18
  expect tab.texts(css("#stage .truth")) == ["True rate: 14%"]
  expect tab.has_text(css("#step-verdict .range"), "everything from 7.7% to 21.9%.")
}

test "a drawn prediction is shown, and scored over the months that it covers" {
  tab = open_at_card("guess")
  draw(tab, [(0, 20.0), (2, 40.0)])
  expect tab.attribute(css(".prediction path"), "d") == "M36.11 80.00L41.67 70.00L47.22 60.00"

  // It said 6, 9 and 12, and the headlines were 8.2, 7.7 and 9.1.
  expect verdict_shown(tab)
    == "Over 3 months, your prediction was off by 2.1 points on average. Your biggest miss was March, when you said 12% and it was 9.1%."
}

test "a prediction can be made with a button, and rubbed out" {
  tab = open_tab("/")
  expect tab.is_disabled("Rub it out")
  tab.click("It stays at 8%")
  expect verdict_shown(tab)
    == "Over 12 months, your prediction was off by 6.3 points on average. Your biggest miss was September, when you said 8% and it was 21.9%."
  tab.click("Rub it out")
  expect verdict_shown(tab).starts_with("You didn't make a prediction")
}

test "the keys start a prediction from 8%, and a single month is scored by itself" {
  tab = open_at_card("guess")
  tab.press_in("Your prediction of the headline rate", "up")
  expect verdict_shown(tab) == "You predicted only January, when you said 9% and it was 8.2%."
}

test "redrawing sales at the end moves the headline, and a year without sales has none" {
  tab = open_tab("/")
  tab.click("It stays at 8%")
  scroll_to_card(tab, "play")
  draw(tab, [(0, 0.4), (11, 0.4)])
  expect tab.count(css("#stage .headline .dot")) == 6
  expect tab.texts(css("#stage dd")) == ["0", "0", "none"]
  expect tab.has_text(css("#step-verdict .range"), "there was no headline at all")
  expect verdict_shown(tab) == for_other_sales
  tab.click("It stays at 8%")
  expect verdict_shown(tab).starts_with("The months that you predicted had no sales")
}

test "a headline that never moves isn't given as a range" {
  expect headline_range(List.filled(18, Rate.of(14, 100))) == "In 2027 the headline said 14.0%."
}

const for_other_sales = "Your prediction was for other sales."
const bring_back = "Bring those sales back"

test "other sales leave a prediction unscored, even after a reload, until its own are brought back" {
  tab = open_tab("/")
  tab.click("It stays at 8%")
  expect verdict_shown(tab).contains("off by 6.3 points")
  choose_shape(tab, "#race", "Keep climbing")
  for _ in 0..2 {
    scroll_to_card(tab, "verdict")
    expect verdict_shown(tab) == for_other_sales
    expect tab.count(css(".prediction")) == 0 and not tab.has_text(css("#stage"), "Your prediction")
    tab.reload()
  }

  scroll_to_card(tab, "verdict")
  tab.click(css("#step-verdict button", text: bring_back))
  expect shapes_pressed(tab, "#race") == ["Boom, then cool"]
    and verdict_shown(tab).contains("off by 6.3 points")
  expect tab.count(css(".prediction .dot")) == 12 and tab.has_text(css("#stage"), "Your prediction")
  tab.back()
  expect shapes_pressed(tab, "#race") == ["Keep climbing"] and verdict_shown(tab) == for_other_sales
}

test "drawing on one month moves the whole prediction to the sales that are showing" {
  tab = open_tab("/")
  tab.click("It stays at 8%")
  choose_shape(tab, "#race", "Keep climbing")
  scroll_to_card(tab, "guess")
  expect tab.count(css(".prediction .dot")) == 12
  expect tab.has_text(css("#step-guess"), for_other_sales)
  tab.press_in("Your prediction of the headline rate", "up")
  expect verdict_shown(tab)
    == "Over 12 months, your prediction was off by 3.4 points on average. Your biggest miss was December, when you said 8% and it was 12.1%."
  choose_shape(tab, "#race", "Boom, then cool")
  expect verdict_shown(tab) == for_other_sales
}

test "sales that are redrawn as they were get their score back, and a blank prediction has no sales" {
  tab = open_tab("/")
  tab.click("It stays at 8%")
  scroll_to_card(tab, "sales")
  tab.press_in("Sales in 2027", "up")
  expect verdict_shown(tab) == for_other_sales and tab.count(bring_back) == 2
  tab.press_in("Sales in 2027", "down")
  expect verdict_shown(tab).contains("off by 6.3 points")
  choose_shape(tab, "#race", "Level off")
  tab.click("Rub it out")
  expect verdict_shown(tab) == "You didn't make a prediction, which is one way to be safe."
  expect tab.count(bring_back) == 0
}

test "a prediction that the earlier page saved is still drawn, but isn't scored until it's drawn on" {
  tab = open_blank_tab()
  tab.store(:session, "prediction", "[8,8,null,null,null,null,null,null,null,null,null,null]")
  tab.visit("/")
  expect verdict_shown(tab).starts_with("Your prediction was saved without its sales.")
  scroll_to_card(tab, "guess")
  expect tab.count(css(".prediction .dot")) == 2 and tab.count(bring_back) == 0
  tab.press_in("Your prediction of the headline rate", "up")
  tab.reload()
  expect verdict_shown(tab).starts_with("Over 2 months")
}

type Move =
  | shape
  | more_sales
  | fewer_sales
  | back
  | reload
  | stroke
  | key
  | stays
  | rub_out
  | bring

// What the verdict's first sentence should be, from the plain model's headlines.
fn expected_score(percents: [Int?], sales: Plan) -> Text {
  year = Model(Company(sales), 17)
  var misses = List<Int>()
  for i, entry in percents {
    percent = entry else continue
    tenths = Fraction { top: year.column_total(i + 6) * 1000, bottom: sales[i] }.rounded()
    misses.push((percent * 10 - tenths).abs())
  }

  if misses.size == 1 { return "You predicted only" }
  average = Fraction { top: misses.sum(), bottom: misses.size }.rounded()
  "Over {misses.size} months, your prediction was off by {average / 10}.{average % 10} points"
}

fn sales_in_address(tab: BrowserTab) -> Plan {
  link.read(tab.address().cut_text("?sales=").1 else "") else Shape.cool_off.plan()
}

test "whatever the reader does, a prediction is scored just while the sales it was drawn on show" {
  set_time_limit(240s)
  var rng = random.new(each(1, 2, 3))
  var moves = List.filled_by(20, i => Move.all[i % 10]) + [Move.shape, Move.shape, Move.bring]
  rng.shuffle(edit moves)
  tab = open_tab("/")
  var percents = guess.blank, made_for: Plan? = none
  for move in [Move.stays, Move.shape] + moves {
    match move {
      :shape => choose_shape(tab, "#race", Shape.all[rng.below(3)].label)
      :more_sales | :fewer_sales => {
        scroll_to_card(tab, "play")
        tab.press_in("Sales in 2027", if move == :more_sales { "up" } else { "down" })
      }
      :back => if tab.address().contains("sales") { tab.back() }
      :reload => tab.reload()
      :stroke => {
        (column, tens) = (rng.below(12), 1 + rng.below(2))
        scroll_to_card(tab, "guess")
        draw(tab, [(column, F64(tens) * 100.0 / 3.0)])
        percents[column] = tens * 10
      }
      :key => {
        scroll_to_card(tab, "guess")
        for key in List.filled(11, "left") + ["up"] { tab.press_in(pad, key) }
        percents[0] = (percents[0] else 8) + 1
      }
      :stays => {
        tab.click("It stays at 8%")
        percents = List.filled(12, some(8))
      }
      :rub_out => if made_for is not none {
        tab.click("Rub it out")
        (percents, made_for) = (guess.blank, none)
      }
      :bring => if made_for is some(own) and own != sales_in_address(tab) {
        tab.click(css("#step-{["guess", "verdict"][rng.below(2)]} button", text: bring_back))
        expect sales_in_address(tab) == own
      }
    }

    wait(1s)
    showing = sales_in_address(tab)
    if move is :stroke | :key | :stays { made_for = showing }
    is_for_others = made_for is some(own) and own != showing
    expect verdict_shown(tab).starts_with(match made_for {
      none => "You didn't make a prediction"
      some(_) if is_for_others => for_other_sales
      some(own) => expected_score(percents, own)
    })

    expect tab.has_text(css("#step-guess"), for_other_sales) == is_for_others
    expect tab.count(bring_back) == if is_for_others { 2 } else { 0 }
    step = ["sales", "guess", "10", "verdict", "play"][rng.below(5)]
    scroll_to_card(tab, step)
    has_line = step == "guess" or (step != "play" and not is_for_others)
    expect tab.count(css(".prediction .dot"))
      == if has_line { percents.count(it => it is not none) } else { 0 }
  }
}
