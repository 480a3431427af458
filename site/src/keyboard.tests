// A reader who has no mouse.
import test_tabs { BrowserTab, css, open_blank_tab, wait }
import ./helpers { sales_shown }

with test_tabs

const sales_chart = "Sales in 2027"
const prediction_chart = "Your prediction of the headline rate"

fn open_in_window(width: Int, height: Int) -> BrowserTab {
  tab = open_blank_tab()
  tab.resize(width, height)
  tab.visit("/")
  tab
}

fn focused(tab: BrowserTab) -> Text {
  if tab.count(css(":focus")) == 0 { "" } else { tab.name_of(css(":focus")) }
}

// Presses Enter on a button that offers the arrow keys, and Tab anywhere else.
fn go_onward(tab: BrowserTab) {
  tab.press(if focused(tab).ends_with("with the arrow keys") { "enter" } else { "tab" })
}

// It doesn't wait for the page to finish scrolling, as a quick reader wouldn't.
fn go_on_to(tab: BrowserTab, name: Str) {
  for _ in 0..12 {
    go_onward(tab)
    if focused(tab) == name { break }
  }

  expect focused(tab) == name
}

test "Tab and Enter lead to the sales, the prediction, the sales again and then the books" {
  set_time_limit(120s)
  tab = open_in_window(each(1280, 390), 800)
  go_on_to(tab, sales_chart)
  tab.press("up")
  expect sales_shown(tab)[0] == "2,250"
  go_on_to(tab, prediction_chart)
  tab.press("up")
  expect tab.name_of(css(".prediction .dot")) == "You predicted 9% for January"
  go_on_to(tab, sales_chart)
  wait(2s)
  expect tab.texts(css(".step.current .kicker")) == ["Try another year"]
  expect focused(tab) == sales_chart
  go_on_to(tab, "Date of the books")
}
