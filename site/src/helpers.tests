import test_tabs { BrowserTab, css, wait }

// Scrolls, as a reader would, until a step's card is being read. The wheel is turned over the
// stage.
pub fn scroll_to_step(tab: BrowserTab, name: Str) {
  line = tab.bounding_box(css("#stage")).height * 0.3
  tab.scroll_by(css("#stage .date"), 0.0, tab.bounding_box(css("#step-{name}")).y - line)
  wait(100ms)
}

// The name that a screen reader is given for an element.
pub fn label_of(tab: BrowserTab, selector: Str) -> Text { tab.name_of(css(selector)) }
