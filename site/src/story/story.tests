import test_tabs { css, open_tab }
import ../helpers { scroll_to_step }

with test_tabs

test "scrolling moves the stage through the year, and back again" {
  tab = open_tab("/")
  scroll_to_step(tab, "8")
  expect tab.texts(css("#stage .date")) == ["March 31, 2027"]
  expect tab.texts(css(".step.current .kicker")) == ["March 2027 · Champagne"]
  expect tab.count(css("#stage .headline .dot")) == 9
  expect tab.count(css("#stage .sales-bar.complete")) == 5
  expect tab.count(css("#stage .sales-bar.planned")) == 9

  scroll_to_step(tab, "6")
  expect tab.texts(css("#stage .date")) == ["January 31, 2027"]
  expect tab.count(css("#stage .headline .dot")) == 7
}

test "September's pile is traced back to the buyers of May to September" {
  tab = open_tab("/")
  scroll_to_step(tab, "14")
  expect tab.texts(css("#stage dd")) == ["459", "2,100", "21.9%"]
  expect tab.name_of(css(".pile.latest")) == "September 2027: 459 sent back"
  expect tab.count(css(".pile")) == 15
  expect tab.texts(css(".arrivals .count")) == ["15", "216", "105", "86", "37"]
  expect tab.texts(css("#step-14 .account")) == [
    "2,100 were sold, and 459 came back. 422 of those were bought in earlier months, including 216 in June.",
  ]
}
