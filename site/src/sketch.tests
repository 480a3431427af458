import test_tabs { css, open_tab, wait }
import ./helpers { draw, sales_shown, scroll_to_step }

with test_tabs

const drawn = "?sales=1000-2900-3600-4100-4200-4100-3400-2600-2100-1900-1900-1900"

test "a sketch goes in the address without moving the page, and survives a reload" {
  tab = open_tab("/")
  scroll_to_step(tab, "sales")
  before = tab.bounding_box(css("#step-sales"))
  draw(tab, css("#stage .pad"), [(0, 20.0)])
  wait(1s)
  expect tab.address() == "/{drawn}"
  expect tab.bounding_box(css("#step-sales")) == before
  tab.reload()
  expect sales_shown(tab)[..2] == ["1,000", "2,900"]
  expect tab.texts(css(`#step-sales [aria-pressed="true"]`)) == ["My sketch"]
}

test "the copied link has the sales that are showing" {
  tab = open_tab("/{drawn}")
  tab.click("Copy a link to these sales")
  expect (tab.copied() else "").ends_with("/{drawn}")
}

test "a broken link says so, and the page starts as usual" {
  tab = open_tab("/?sales=1000-2900")
  expect tab.has_text(css(".toast"), "couldn't be read")
  expect sales_shown(tab)[0] == "2,200"
}
