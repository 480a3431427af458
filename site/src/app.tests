import test_tabs { css, open_tab }

with test_tabs

test "the page fits a phone, a tablet and a laptop, even with absurd rates" {
  set_time_limit(120s)
  tab = open_tab("/?sales=5000-5000-5000-5000-50-0-5000-50-5000-5000-5000-50")
  tab.click("Spoil November")
  tab.type("Share of the bad month that comes back", "40")
  tab.type("Date of the race", "17")
  tab.click("Open the books")
  for width in [320, 360, 390, 768, 900, 1220, 1280] {
    tab.resize(width, 800)
    expect not tab.overflows_horizontally(css("html"))
    for chapter in ["#ledger", "#race"] {
      expect not tab.overflows_horizontally(css("{chapter} .triangle-sheet"))
      expect not tab.overflows_horizontally(css("{chapter} .hindsight div:has(> table)"))
    }
  }
}

test "the last six months fit too, with columns of 20 pixels on a phone, even with absurd rates" {
  set_time_limit(240s)
  tab = open_tab("/?sales=5000-5000-5000-5000-5000-5000-50-50-50-50-5000-5000")
  tab.click("Spoil June")
  tab.click("Weak springs")
  tab.type("Share of the bad month that comes back", "40")
  tab.click("Open the books")
  for chapter in ["#ledger", "#race"] { tab.click(css("{chapter} [role=switch]")) }
  for viewed in [12, 15, 17] {
    for slider in ["Date of the books", "Date of the race"] { tab.type(slider, "{viewed}") }
    for width in [320, 360, 390, 768, 900, 1220, 1280] {
      tab.resize(width, 800)
      for box in ["html", "#ledger .triangle-sheet", "#race .triangle-sheet"] {
        expect not tab.overflows_horizontally(css(box))
      }

      heads = tab.bounding_boxes(css(".triangle .month"))
      expect heads.size == 20 and (width < 390 or heads.all(head => head.width >= 20.0))
    }
  }
}

test "a reader who clicks and types at random can't break it" {
  set_time_limit(240s)
  tab = open_tab("/")
  tab.run_random_steps(40)
}
