// The "Last six months" switch, in both chapters that have a triangle.
import test_tabs { BrowserTab, css, open_tab, role, wait }
import ../helpers {
  headings_for, numbers, open_in_window, open_with_sales, panel_headings, ragged, relaunch,
}
import ../race/open_books { open_on_bad_may }
import ../rules/company { Company }
import ../rules/model { Model }
import ./grid { expected_margins, expected_row }

with test_tabs

const six_months = role(:switch, "Last six months")

fn rows(tab: BrowserTab) -> Text { tab.texts(css(".triangle tbody th")).join(", ") }

fn columns(tab: BrowserTab) -> Text { tab.texts(css(".triangle .month")).join(", ") }

fn totals(tab: BrowserTab) -> List<Text> { tab.texts(css(".agreement, .agreement-to-come")) }

test "it's turned on by keyboard, and shows the same months all through 2026" {
  tab = open_tab("/")
  tab.type("Date of the books", "5")
  expect not tab.is_checked(six_months)
  tab.press_in(six_months, "space")
  expect tab.is_checked(six_months) and tab.is_focused(six_months)
  months = "Jul ’26, Aug ’26, Sep ’26, Oct ’26, Nov ’26, Dec ’26"
  expect rows(tab) == months and columns(tab) == "{months}, Jan ’27, Feb ’27, Mar ’27, Apr ’27"
  expect totals(tab)
    == ["Rows total 342. Columns total 342.", "Still to come: rows total 354. Columns total 354."]

  tab.type("Date of the books", "2")
  expect rows(tab) == months and columns(tab) == "{months}, Jan ’27, Feb ’27, Mar ’27, Apr ’27"
  expect tab.texts(css(".triangle tbody tr"))[3..] == ["Oct ’26", "Nov ’26", "Dec ’26"]
  expect totals(tab) == ["Rows total 55. Columns total 55."]
}

test "after the relaunch, the lines add up just the last six months" {
  tab = open_with_sales(relaunch)
  tab.click(six_months)
  months = "Jul ’27, Aug ’27, Sep ’27, Oct ’27, Nov ’27, Dec ’27"
  expect rows(tab) == months and columns(tab) == "{months}, Jan ’28, Feb ’28, Mar ’28, Apr ’28"
  expect numbers(tab, ".triangle td.total") == [280, 420, 545, 249, 105, 39]
  expect numbers(tab, ".triangle .totals td") == [39, 124, 233, 390, 420, 432]
  expect tab.texts(css(".triangle tr:has(.incomplete) th"))
    == ["Sep ’27", "Oct ’27", "Nov ’27", "Dec ’27"]
  expect numbers(tab, ".totals-to-come td") == [306, 175, 119, 10]
  expect totals(tab) == [
    "Rows total 1,638. Columns total 1,638.",
    "Still to come: rows total 610. Columns total 610.",
  ]
  expect not tab.has_text(css(".triangle-sheet"), "Earlier")
  tab.click(six_months)
  expect totals(tab)[0] == "Rows total 2,334. Columns total 2,334."
}

test "it follows the date" {
  tab = open_with_sales(relaunch)
  tab.click(six_months)
  tab.type("Date of the books", "16")
  months = "Jun ’27, Jul ’27, Aug ’27, Sep ’27, Oct ’27, Nov ’27"
  expect rows(tab) == months and columns(tab) == "{months}, Dec ’27, Jan ’28, Feb ’28, Mar ’28"
  expect tab.texts(css(".triangle tbody tr"))[0] == "Jun ’27 0 0 0 0 0 0 0 –"
  expect tab.count(css(".triangle tbody tr:first-child .cell.zero")) == 5
  expect totals(tab) == [
    "Rows total 1,206. Columns total 1,206.",
    "Still to come: rows total 747. Columns total 747.",
  ]
}

test "a chosen month gives way while it's hidden, and comes back unless another is chosen" {
  tab = open_with_sales(relaunch)
  expect panel_headings(tab) == headings_for("January 2027")
  expect tab.texts(css(".down .division")) == ["136 ÷ 50 = 272.0%"]
  tab.click("Bought in November 2026")
  tab.click(six_months)
  expect panel_headings(tab) == headings_for("December 2027")
  expect tab.texts(css(".down .division")) == ["432 ÷ 2,000 = 21.6%"]
  tab.click(six_months)
  expect panel_headings(tab) == headings_for("November 2026")
  expect tab.texts(css(".down .division")) == ["89 ÷ 1,160 = 7.7%"]

  tab.click(six_months)
  tab.type("Date of the books", "10")
  expect panel_headings(tab) == headings_for("January 2027")
  tab.type("Date of the books", "9")
  expect panel_headings(tab) == headings_for("November 2026")
  tab.type("Date of the books", "17")
  tab.click("Bought in August 2027")
  tab.click(six_months)
  expect panel_headings(tab) == headings_for("August 2027")
}

test "if no month on screen has a headline, the one being viewed is read" {
  tab = open_with_sales(List.filled(12, 0))
  tab.click(six_months)
  expect totals(tab) == ["Rows total 0. Columns total 0."]
  expect panel_headings(tab) == headings_for("December 2027")
  expect tab.texts(css(".down .division")) == ["0 ÷ 0"]
  expect tab.has_text(css(".down"), "there's no headline")
}

test "returns from older sales have a row of their own, so that the totals still agree" {
  tab = open_tab("/")
  tab.click(six_months)

  // March to June's cells are 16 + 222 + 135 + 139, 15 + 223 + 128, 15 + 216, and 15.
  expect tab.texts(css(".triangle tbody tr"))[0] == "Earlier 512 366 231 15 1124"
  expect numbers(tab, ".triangle td.total") == [1124, 476, 364, 286, 159, 99, 38]
  expect numbers(tab, ".triangle .totals td") == [578, 526, 459, 389, 306, 288]
  expect totals(tab)[0] == "Rows total 2,546. Columns total 2,546."
  expect tab.is_visible("“Earlier” is what came back in these months from older sales.")
  expect tab.name_of(css(".earlier th")) == "Bought before July 2027"
  cell = css(".earlier .cell", text: "366")
  expect tab.attribute(cell, "data-tip") == "366 bought before July came back in August"
  tab.click(cell)
  expect panel_headings(tab) == headings_for("August 2027")
  expect tab.texts(css(".down .division")) == ["526 ÷ 2,600 = 20.2%"]
}

test "neither the address nor a reload keeps it" {
  tab = open_with_sales(relaunch)
  address = tab.address()
  tab.click(six_months)
  expect tab.address() == address
  tab.reload()
  expect not tab.is_checked(six_months) and tab.count(css(".triangle .month")) == 22
}

// The top row's cells and total, if older months have any returns in the last six.
fn expected_earlier(known: Model) -> List<Text> {
  counts = known.recent().map(month => known.from_older(month))
  if counts.sum() == 0 { return [] }
  ["Earlier {counts[..4].map(count => "{count}").join(" ")} {counts.sum()}"]
}

test "on every date, the last six months are the plain model's, and their totals agree" {
  set_time_limit(120s)
  (tab, whole) = (open_with_sales(ragged), Company(ragged))
  tab.click("Last six months")
  for viewed in 0..18 {
    tab.type("Date of the books", "{viewed}")
    known = Model(whole, viewed)
    (coming, recent) = (known.coming(), known.recent())
    heads = List.filled_by(10, i => {
      name = model.name_of(recent[0] + i)
      "{name[..3]} ’{name[name.size - 2..]}"
    })

    expect tab.texts(css(".triangle .month")) == heads
    expect tab.texts(css(".triangle tbody tr"))
      == expected_earlier(known) + List.filled_by(
        6,
        i => Text("{heads[i]} {expected_row(known, coming, recent[0] + i)}".trim()),
      )
    expect tab.texts(css(".triangle tfoot tr")) == expected_margins(known, coming, recent)

    total = recent.sum(month => known.column_total(month))
    for figures in [".cell", "td.total", ".totals td"] {
      expect numbers(tab, ".triangle {figures}").sum() == total
    }

    expect tab.texts(css(".agreement"))
      == ["Rows total {total.with_commas()}. Columns total {total.with_commas()}."]
    expect tab.texts(css(".agreement-to-come")).first() == model.total_of(coming).map(count => {
      "Still to come: rows total {count.with_commas()}. Columns total {count.with_commas()}."
    })

    worst = recent
      .filter(month => known.sold[month] > 0)
      .max_by(month => F64(known.column_total(month)) / F64(known.sold[month]))
    expect panel_headings(tab) == headings_for(model.name_of(worst else viewed))

    // Each figure is under its own month.
    for i, month in recent {
      expect numbers(tab, ".triangle .cell:nth-child({i + 2})").sum() == known.column_total(month)
      expect numbers(tab, ".totals td:nth-child({i + 2})") == [known.column_total(month)]
    }

    for month in viewed + 1..recent[0] + 10 {
      expect numbers(tab, ".triangle .coming:nth-child({month - recent[0] + 2})")
        == coming.filter(it => it.returned == month).map(it => it.count)
    }
  }
}

test "the switch changes no panel, forecast or check, and turning it off restores the triangle" {
  tab = open_tab("/")
  tab.click("Bought in August 2027")
  (chapter, beside) = (css("#ledger"), css(".panels, #ledger > :not(.spread)"))
  (whole, others) = (tab.texts(chapter), tab.texts(beside))
  expect others.join("").contains("223 of the 4,200 sold in May")
  expect others.join("").contains("How last month's forecast did")
  tab.click("Last six months")
  expect tab.texts(beside) == others and tab.texts(chapter) != whole
  tab.click("Last six months")
  expect tab.texts(chapter) == whole
}

// The race's switch.

const race_switch = css("#race [role=switch]")

test "the race has its own switch, which stays on while its books are hidden" {
  tab = open_with_sales(relaunch)
  tab.click("Spoil September")
  tab.type("Date of the race", "17")
  tab.click("Open the books")
  expect not tab.is_checked(race_switch)
  lanes = tab.texts(css("#race .track, #result"))
  tab.click(race_switch)
  expect tab.name_of(css(".spoiled button")) == "Bought in September 2027, the bad month"
  expect numbers(tab, ".spoiled .cell") == [182, 341, 301, 538]
  expect numbers(tab, ".spoiled .coming") == [40]
  expect tab.texts(css("#race .agreement, #race .agreement-to-come")) == [
    "Rows total 2,455. Columns total 2,455.",
    "Still to come: rows total 634. Columns total 634.",
  ]
  expect tab.texts(css("#race .track, #result")) == lanes
  expect tab.count(css("#ledger .triangle .month")) == 22

  tab.click("Open the books")
  tab.click("Open the books")
  expect tab.is_checked(race_switch) and tab.count(css("#race .triangle .month")) == 10
  tab.reload()
  tab.click(css("#ledger [role=switch]"))
  tab.click("Open the books")
  expect not tab.is_checked(race_switch) and tab.count(css("#race .triangle .month")) == 22
}

test "the last six months follow Replay, until the bad month is one of the earlier ones" {
  tab = open_on_bad_may("Hard foam")
  tab.click(race_switch)
  tab.click("Replay")
  heads = css("#race .triangle .month")
  expect tab.texts(heads).first() == "Nov ’26" and tab.texts(heads).last() == "Aug ’27"
  wait(800ms)
  expect tab.texts(heads).first() == "Dec ’26" and tab.count(css(".spoiled")) == 1
  wait(10s)
  expect tab.texts(heads).first() == "Jul ’27" and tab.count(css(".spoiled")) == 0
  expect panel_headings(tab, chapter: "#race") == headings_for("August 2027")
  expect tab.has_text(css("#race .down .moral"), "were bought in the bad month")
  total = numbers(tab, "#race .triangle .cell").sum().with_commas()
  expect tab.texts(css("#race .agreement")) == ["Rows total {total}. Columns total {total}."]
}

// The focus.

test "Space and Enter each flip a triangle's switch, which keeps the focus and its place" {
  set_time_limit(240s)
  (width, height) = each((390, 800), (1280, 800))
  tab = open_in_window(width, height)
  tab.press_in("Open the books", "enter")
  for chapter in ["#race", "#ledger"] {
    own_switch = css("{chapter} [role=switch]")
    tab.focus(own_switch)
    wait(2s)
    before = tab.bounding_box(own_switch)
    for (key, columns) in [("space", 10), ("enter", 22), ("enter", 10), ("space", 22)] {
      tab.press(key)
      wait(2s)
      expect tab.count(css("{chapter} .triangle .month")) == columns
      expect tab.is_checked(own_switch) == (columns == 10) and tab.is_focused(own_switch)
      expect tab.bounding_box(own_switch).y.is_near(before.y, 1.5)
    }
  }
}

test "the focus stays on its month as Replay moves the last six months along" {
  tab = open_tab("/")
  tab.click("Open the books")
  tab.click(css("#race [role=switch]"))
  tab.click("Replay")
  december = css(`#race [aria-label="Bought in December 2026"]`)
  tab.focus(december)
  wait(1500ms)
  expect tab.is_visible("As of February 28, 2027") and tab.is_focused(december)
}

// Narrow windows.

test "in a window 390 wide, the columns are 20 pixels or more, and their figures can be read" {
  tab = open_with_sales(relaunch)
  tab.resize(390, 800)
  figure =
    css(".triangle tbody tr:has([aria-label='Bought in September 2027']) .figure", text: "215")
  tab.click(six_months)
  heads = tab.bounding_boxes(css(".triangle .month"))
  expect heads.size == 10 and heads.all(head => head.width >= 20.0)
  for box in ["html", ".triangle-sheet"] { expect not tab.overflows_horizontally(css(box)) }
  digits = tab.bounding_box(figure)
  expect digits.width >= 15.0 and digits.height >= 8.0
  expect heads[5].x <= digits.x and digits.x + digits.width <= heads[5].x + heads[5].width
  tab.reload()
  expect not tab.is_checked(six_months) and tab.bounding_box(figure).width == 0.0
}

test "the last six months fit too, with columns of 20 pixels on a phone, even with absurd rates" {
  set_time_limit(240s)
  tab = open_tab("/?sales=5000-5000-5000-5000-5000-5000-50-50-50-50-5000-5000")
  tab.click("Spoil June")
  tab.click("Weak springs")
  tab.type("Share of the bad month that comes back", "40")
  tab.click("Open the books")
  for chapter in ["#ledger", "#race"] { tab.click(css("{chapter} [role=switch]")) }
  for viewed in [12, 15, 17] {
    for slider in ["Date of the books", "Date of the race"] { tab.type(slider, "{viewed}") }
    for width in [320, 360, 390, 768, 900, 1220, 1280] {
      tab.resize(width, 800)
      for box in ["html", "#ledger .triangle-sheet", "#race .triangle-sheet"] {
        expect not tab.overflows_horizontally(css(box))
      }

      heads = tab.bounding_boxes(css(".triangle .month"))
      expect heads.size == 20 and (width < 390 or heads.all(head => head.width >= 20.0))
    }
  }
}
