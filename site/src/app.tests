import test_tabs { css, open_tab }

with test_tabs

test "the page fits a phone, a tablet and a laptop, even with absurd rates" {
  set_time_limit(120s)
  tab = open_tab("/?sales=5000-5000-5000-5000-50-0-5000-50-5000-5000-5000-50")
  tab.click("Spoil November")
  tab.type("Share of the bad month that comes back", "40")
  tab.type("Date of the race", "17")
  tab.click("Open the books")
  for width in [320, 360, 390, 768, 900, 1220, 1280] {
    tab.resize(width, 800)
    expect not tab.overflows_horizontally(css("html"))
    for chapter in ["#ledger", "#race"] {
      expect not tab.overflows_horizontally(css("{chapter} .triangle-sheet"))
      expect not tab.overflows_horizontally(css("{chapter} .hindsight div:has(> table)"))
    }
  }
}

test "a reader who clicks and types at random can't break it" {
  set_time_limit(240s)
  tab = open_tab("/")
  tab.run_random_steps(40)
}
