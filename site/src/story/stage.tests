import test_tabs { css, open_blank_tab, open_tab, wait }

with test_tabs

test "the page opens on December 2026, whose headline is 130 returns over 1,620 sales" {
  tab = open_tab("/")
  expect tab.texts(css("#stage .date")) == ["December 31, 2026"]
  expect tab.texts(css("#stage dd")) == ["130", "1,620", "8.0%"]
  expect tab.count(css("#stage .headline .dot")) == 6
}

test "July and August are complete, and the four months since are marked incomplete" {
  tab = open_tab("/")
  expect tab.count(css("#stage .sales-bar.complete")) == 2
  expect tab.count(css("#stage .sales-bar.striped")) == 4
  expect tab.is_visible(css(`#stage [aria-label="August 2026: 420, complete"]`))
  expect tab.is_visible(css(`#stage [aria-label="September 2026: 590, incomplete"]`))
}

test "a phone on its side has room to draw sales" {
  tab = open_blank_tab()
  tab.resize(844, 390)
  tab.visit("/#step-sales")
  wait(2s)
  expect tab.bounding_box("Sales in 2027").height >= 60.0
}
