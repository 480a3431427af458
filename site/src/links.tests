// Sharing the sales by a link.
import test_tabs { css, open_tab }
import ./helpers { sales_shown, sketched_address }

with test_tabs

test "the copied link has the sales that are showing" {
  tab = open_tab(sketched_address)
  tab.click("Copy a link to these sales")
  expect (tab.copied() else "").ends_with(sketched_address)
}

test "a broken link says so, and the page starts as usual" {
  tab = open_tab("/?sales=1000-2900")
  expect tab.has_text(css(".toast"), "couldn't be read")
  expect sales_shown(tab)[0] == "2,200"
}
