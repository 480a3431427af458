import test_tabs { BrowserTab, css, open_tab, wait }
import ../helpers {
  check_rows, forecast_cells, headings_for, numbers, only_june, open_with_sales, panel_headings,
  relaunch,
}

with test_tabs

const may = 10

pub fn open_on_bad_may(fault: Str) -> BrowserTab {
  tab = open_tab("/")
  tab.click("Spoil May")
  tab.click(fault)
  tab.type("Date of the race", "{may}")
  tab.click("Open the books")
  tab.type("Date of the books", "{may}")
  tab
}

fn choose(tab: BrowserTab, chapter: Str, name: Str) {
  tab.click(css(chapter + ` [aria-label="` + name + `"]`))
}

test "hard foam shows in May's row at once, and the earlier chapter doesn't see it" {
  tab = open_on_bad_may("Hard foam")
  expect tab.texts(css("#race .spoiled"))
    == ["May ’27 bad month 202 338 325 544 40 202 1247 4,200 4.8% incomplete"]
  expect forecast_cells(tab, "#race", may) == [338, 325, 544, 40]
  expect tab.name_of(css(".spoiled button")) == "Bought in May 2027, the bad month"
  expect tab.texts(css(".agreement-to-come")) == [
    "Still to come: rows total 1,095. Columns total 1,095.",
    "Still to come: rows total 1,824. Columns total 1,824.",
  ]

  tab.type("Date of the race", "11")
  expect check_rows(tab, "#race")[3] == "May 2027 338 340 +2"
  sound = open_tab("/")
  sound.type("Date of the books", "{may}")
  expect tab.texts(css("#ledger")) == sound.texts(css("#ledger"))
}

test "weak springs look like a sound month, until July's check" {
  tab = open_on_bad_may("Weak springs")
  expect tab.texts(css("#race .triangle td")) == tab.texts(css("#ledger .triangle td"))
  expect numbers(tab, "#race td.to-come") == [12, 203, 362, 518]
  tab.type("Date of the race", "12")
  rows = check_rows(tab, "#race")
  expect rows[2] == "May 2027 131 436 +305" and rows[4] == "Total 510 813 +303"
  expect forecast_cells(tab, "#race", may) == [411, 30]
}

test "the books start hidden, and keep their own chosen month while they're hidden again" {
  tab = open_tab("/")
  parts = css("#race .triangle, #race .panels, #race .hindsight")
  expect tab.count(parts) == 0 and tab.attribute("Open the books", "aria-expanded") == "false"
  tab.click("Open the books")
  expect tab.count(parts) == 3 and tab.attribute("Open the books", "aria-expanded") == "true"
  expect tab.texts(css("#race .spread")) == tab.texts(css("#ledger .spread"))

  choose(tab, "#race", "Expected back in March 2028")
  expect panel_headings(tab, chapter: "#ledger") == headings_for("September 2027")
  choose(tab, "#ledger", "Bought in February 2027")
  tab.click("Open the books")
  expect tab.count(parts) == 0
  tab.click("Open the books")
  expect panel_headings(tab, chapter: "#race") == ["Expected back in March 2028"]
}

test "the books follow Replay, and mark the bad month once it's sold" {
  tab = open_on_bad_may("Hard foam")
  tab.click("Replay")
  expect tab.is_visible("As of April 30, 2027") and tab.count(css(".spoiled")) == 0
  wait(800ms)
  expect tab.count(css(".spoiled")) == 1 and forecast_cells(tab, "#race", may).size == 4
  wait(700ms)
  expect forecast_cells(tab, "#race", may).size == 3

  // The bad month moves the worst headline from September.
  wait(10s)
  expect panel_headings(tab, chapter: "#race") == headings_for("August 2027")
}

test "a bad month that sells nothing isn't marked" {
  tab = open_with_sales(only_june)
  tab.click("Open the books")
  for (month, marks) in [("May", 0), ("June", 1)] {
    tab.click("Spoil {month}")
    tab.type("Date of the race", "17")
    expect tab.count(css(".spoiled")) == marks
  }
}

test "a column that has the bad month's returns isn't put down to sales" {
  tab = open_on_bad_may("Hard foam")
  expect tab.texts(css("#race .down .moral")) == ["202 of these were bought in the bad month."]
  choose(tab, "#race", "Bought in April 2027")
  expect tab.has_text(css("#race .down .moral"), "looks too low")
}

test "July's panel says how many of its returns were bought in a bad May" {
  tab = open_on_bad_may("Weak springs")
  tab.type("Date of the race", "12")
  expect panel_headings(tab, chapter: "#race") == headings_for("July 2027")
  expect tab.texts(css("#race .down .division")) == ["879 ÷ 3,400 = 25.9%"]
  expect tab.texts(css("#race .down .moral")) == ["436 of these were bought in the bad month."]
}

test "a single return \"was\" bought in the bad month" {
  tab = open_with_sales(relaunch)
  tab.click("Spoil January")
  tab.type("Date of the race", "{may}")
  tab.click("Open the books")
  choose(tab, "#race", "Sent back in May 2027")
  expect tab.texts(css("#race .down li")) == ["1 of the 50 sold in January"]
  expect tab.texts(css("#race .down .moral")) == ["1 of these was bought in the bad month."]
}
