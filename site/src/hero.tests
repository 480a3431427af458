import test_tabs { css, open_tab, wait }

test "the opening button leads to the first card" with test_tabs {
  tab = open_tab("/")
  expect tab.texts(css("h1")) == ["Returns Still to Come"]
  tab.click("Scroll to begin ↓")
  wait(2s)
  expect tab.bounding_box(css("#step-past")).y < 200.0
  expect tab.texts(css(".step.current h2")) == ["Everyone at Drowse is sleeping well"]
}
