// Sharing the sales by a link.
import test_tabs { css, open_tab }
import ./helpers { sales_shown, sketched_address }

with test_tabs

test "the copied link has the sales that are showing" {
  tab = open_tab(sketched_address)
  tab.click("Copy a link to these sales")
  expect (tab.copied() else "").ends_with(sketched_address)
}

test "a broken link says so, and the page starts as usual" {
  tab = open_tab("/?sales=1000-2900")
  expect tab.has_text(css(".toast"), "couldn't be read")
  expect sales_shown(tab)[0] == "2,200"
}

test "the copied link has no card, prediction or bad month" {
  tab = open_tab("/#step-13")
  for label in ["It stays at 8%", "Spoil May", "Copy a link to these sales"] { tab.click(label) }
  (_, address) = (tab.copied() else "").cut_text("/?")
  expect address == "sales=2200-2900-3600-4100-4200-4100-3400-2600-2100-1900-1900-1900"
  expect tab.has_text(
    css(".toast"),
    "Copied. Your friend will get your sales, and a blank prediction.",
  )
}
