import test_tabs { css, open_tab }
import ../helpers { scroll_to_step }

with test_tabs

test "scrolling moves the stage through the year, and back again" {
  tab = open_tab("/")
  scroll_to_step(tab, "8")
  expect tab.texts(css("#stage .date")) == ["March 31, 2027"]
  expect tab.texts(css(".step.current .kicker")) == ["March 2027 · Champagne"]
  expect tab.count(css("#stage .headline .dot")) == 9
  expect tab.count(css("#stage .sales-bar.complete")) == 5
  expect tab.count(css("#stage .sales-bar.planned")) == 9

  scroll_to_step(tab, "6")
  expect tab.texts(css("#stage .date")) == ["January 31, 2027"]
  expect tab.count(css("#stage .headline .dot")) == 7
}
