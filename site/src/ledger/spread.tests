// The "Last six months" switch. The figures for the relaunch, and for 2026, are the owner's.
import test_tabs { BrowserTab, css, open_tab, role }
import ../helpers { headings_for, numbers, open_with_sales, panel_headings, relaunch }

with test_tabs

const six_months = role(:switch, "Last six months")

fn rows(tab: BrowserTab) -> Text { tab.texts(css(".triangle tbody th")).join(", ") }

fn columns(tab: BrowserTab) -> Text { tab.texts(css(".triangle .month")).join(", ") }

fn totals(tab: BrowserTab) -> List<Text> { tab.texts(css(".agreement, .agreement-to-come")) }

test "it's turned on by keyboard, and shows the same months all through 2026" {
  tab = open_tab("/")
  tab.type("Date of the books", "5")
  expect not tab.is_checked(six_months)
  tab.press_in(six_months, "space")
  expect tab.is_checked(six_months) and tab.is_focused(six_months)
  months = "Jul ’26, Aug ’26, Sep ’26, Oct ’26, Nov ’26, Dec ’26"
  expect rows(tab) == months and columns(tab) == "{months}, Jan ’27, Feb ’27, Mar ’27, Apr ’27"
  expect totals(tab)
    == ["Rows total 342. Columns total 342.", "Still to come: rows total 354. Columns total 354."]

  tab.type("Date of the books", "2")
  expect rows(tab) == months and columns(tab) == "{months}, Jan ’27, Feb ’27, Mar ’27, Apr ’27"
  expect tab.texts(css(".triangle tbody tr"))[3..] == ["Oct ’26", "Nov ’26", "Dec ’26"]
  expect totals(tab) == ["Rows total 55. Columns total 55."]
}

test "after the relaunch, the lines add up just the last six months" {
  tab = open_with_sales(relaunch)
  tab.click(six_months)
  months = "Jul ’27, Aug ’27, Sep ’27, Oct ’27, Nov ’27, Dec ’27"
  expect rows(tab) == months and columns(tab) == "{months}, Jan ’28, Feb ’28, Mar ’28, Apr ’28"
  expect numbers(tab, ".triangle td.total") == [280, 420, 545, 249, 105, 39]
  expect numbers(tab, ".triangle .totals td") == [39, 124, 233, 390, 420, 432]
  expect tab.texts(css(".triangle tr:has(.incomplete) th"))
    == ["Sep ’27", "Oct ’27", "Nov ’27", "Dec ’27"]
  expect numbers(tab, ".totals-to-come td") == [306, 175, 119, 10]
  expect totals(tab) == [
    "Rows total 1,638. Columns total 1,638.",
    "Still to come: rows total 610. Columns total 610.",
  ]
  expect not tab.has_text(css(".triangle-sheet"), "Earlier")
  tab.click(six_months)
  expect totals(tab)[0] == "Rows total 2,334. Columns total 2,334."
}

test "it follows the date" {
  tab = open_with_sales(relaunch)
  tab.click(six_months)
  tab.type("Date of the books", "16")
  months = "Jun ’27, Jul ’27, Aug ’27, Sep ’27, Oct ’27, Nov ’27"
  expect rows(tab) == months and columns(tab) == "{months}, Dec ’27, Jan ’28, Feb ’28, Mar ’28"
  expect tab.texts(css(".triangle tbody tr"))[0] == "Jun ’27 0 0 0 0 0 0 0 –"
  expect tab.count(css(".triangle tbody tr:first-child .cell.zero")) == 5
  expect totals(tab) == [
    "Rows total 1,206. Columns total 1,206.",
    "Still to come: rows total 747. Columns total 747.",
  ]
}

test "a chosen month gives way while it's hidden, and comes back unless another is chosen" {
  tab = open_with_sales(relaunch)
  expect panel_headings(tab) == headings_for("January 2027")
  expect tab.texts(css(".down .division")) == ["136 ÷ 50 = 272.0%"]
  tab.click("Bought in November 2026")
  tab.click(six_months)
  expect panel_headings(tab) == headings_for("December 2027")
  expect tab.texts(css(".down .division")) == ["432 ÷ 2,000 = 21.6%"]
  tab.click(six_months)
  expect panel_headings(tab) == headings_for("November 2026")
  expect tab.texts(css(".down .division")) == ["89 ÷ 1,160 = 7.7%"]

  tab.click(six_months)
  tab.type("Date of the books", "10")
  expect panel_headings(tab) == headings_for("January 2027")
  tab.type("Date of the books", "9")
  expect panel_headings(tab) == headings_for("November 2026")
  tab.type("Date of the books", "17")
  tab.click("Bought in August 2027")
  tab.click(six_months)
  expect panel_headings(tab) == headings_for("August 2027")
}

test "if no month on screen has a headline, the one being viewed is read" {
  tab = open_with_sales(List.filled(12, 0))
  tab.click(six_months)
  expect totals(tab) == ["Rows total 0. Columns total 0."]
  expect panel_headings(tab) == headings_for("December 2027")
  expect tab.texts(css(".down .division")) == ["0 ÷ 0"]
  expect tab.has_text(css(".down"), "there's no headline")
}

test "returns from older sales have a row of their own, so that the totals still agree" {
  tab = open_tab("/")
  tab.click(six_months)

  // March to June's cells are 16 + 222 + 135 + 139, 15 + 223 + 128, 15 + 216, and 15.
  expect tab.texts(css(".triangle tbody tr"))[0] == "Earlier 512 366 231 15 1124"
  expect numbers(tab, ".triangle td.total") == [1124, 476, 364, 286, 159, 99, 38]
  expect numbers(tab, ".triangle .totals td") == [578, 526, 459, 389, 306, 288]
  expect totals(tab)[0] == "Rows total 2,546. Columns total 2,546."
  expect tab.is_visible("“Earlier” is what came back in these months from older sales.")
  expect tab.name_of(css(".earlier th")) == "Bought before July 2027"
  cell = css(".earlier .cell", text: "366")
  expect tab.attribute(cell, "data-tip") == "366 bought before July came back in August"
  tab.click(cell)
  expect panel_headings(tab) == headings_for("August 2027")
  expect tab.texts(css(".down .division")) == ["526 ÷ 2,600 = 20.2%"]
}

test "neither the address nor a reload keeps it" {
  tab = open_with_sales(relaunch)
  address = tab.address()
  tab.click(six_months)
  expect tab.address() == address
  tab.reload()
  expect not tab.is_checked(six_months) and tab.count(css(".triangle .month")) == 22
}

test "in a window 390 wide, the columns are 20 pixels or more, and their figures can be read" {
  tab = open_with_sales(relaunch)
  tab.resize(390, 800)
  figure =
    css(".triangle tbody tr:has([aria-label='Bought in September 2027']) .figure", text: "215")
  tab.click(six_months)
  heads = tab.bounding_boxes(css(".triangle .month"))
  expect heads.size == 10 and heads.all(head => head.width >= 20.0)
  for box in ["html", ".triangle-sheet"] { expect not tab.overflows_horizontally(css(box)) }
  digits = tab.bounding_box(figure)
  expect digits.width >= 15.0 and digits.height >= 8.0
  expect heads[5].x <= digits.x and digits.x + digits.width <= heads[5].x + heads[5].width
  tab.reload()
  expect not tab.is_checked(six_months) and tab.bounding_box(figure).width == 0.0
}
