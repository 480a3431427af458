// What the tests of more than one file share.
import test_tabs { BrowserTab, css, open_blank_tab, open_tab, wait }
import ./rules/calendar
import ./rules/company { Plan }
import ./rules/link
import ./rules/model { Model }

// It has the largest and smallest sales, months with none, and a gap that outlasts every trial.
pub const ragged: Plan = [5000, 0, 50, 3000, 0, 0, 0, 0, 4000, 50, 0, 1500]

// On September 30, June is the only incomplete month, and has nothing left to come.
pub const only_june: Plan = [0, 0, 0, 0, 0, 50, 0, 0, 0, 0, 0, 0]

// The sales that the page opens on, which are those of "Boom, then cool".
pub const opening: Plan = [2200, 2900, 3600, 4100, 4200, 4100, 3400, 2600, 2100, 1900, 1900, 1900]

// The opening sales, with January drawn at 1,000.
pub const sketched_address = "/?sales=1000-2900-3600-4100-4200-4100-3400-2600-2100-1900-1900-1900"

// Sales climb until May and fall from July. This isn't one of the page's shapes.
pub const rise_and_fall: Plan = [
  2200, 2900, 3600, 4100, 4200, 4200, 3600, 2800, 2300, 2100, 2000, 2000,
]

// What `draw_ramp` draws.
pub const ramp: Plan = [1000, 1300, 1650, 1950, 2250, 2600, 2900, 3250, 3550, 3850, 4200, 4500]

// Sales all but stop for the first half of 2027, and then come back.
pub const relaunch: Plan = [50, 0, 0, 0, 0, 0, 2000, 3000, 4000, 3000, 2000, 2000]

// The same sales up to the end of `viewed`, and different ones in every later month.
pub fn with_another_future(plan: Plan, viewed: Int) -> Plan {
  List.filled_by(12, i => if i + 6 <= viewed { plan[i] } else { (plan[i] + 2500) % 5000 })
}

pub fn open_with_sales(plan: Plan) -> BrowserTab { open_tab("/?sales={link.write(plan)}") }

pub fn open_in_window(
  width: Int,
  height: Int,
  address: Str = "/",
  has_touch_screen: Bool = false,
) -> BrowserTab {
  tab = open_blank_tab()
  if has_touch_screen { tab.add_touch_screen() }
  tab.resize(width, height)
  tab.visit(address)
  tab
}

pub fn open_at_card(card: Str) -> BrowserTab {
  tab = open_tab("/")
  scroll_to_card(tab, card)
  tab
}

// The usual way to reach a card, in any layout. It turns the wheel over the stage, as a reader
// would, and so leaves the address and the history alone. A card is named by the end of its id,
// such as "sales" or "13".
pub fn scroll_to_card(tab: BrowserTab, card: Str) {
  tab.hover(css("#stage .date"))
  (stage, box) = (tab.bounding_box(css("#stage")), tab.bounding_box(css("#step-{card}")))
  is_beside_stage = box.x < stage.x
  line = if is_beside_stage { stage.height * 0.3 } else { stage.height + 15.0 }
  tab.scroll_by(css("#stage .date"), 0.0, box.y - line)
  wait(100ms)
  expect tab.count(css("#step-{card}.current")) == 1
}

// For tests of the layout, since this stops wherever the page itself puts the card. It adds a step
// for Back.
pub fn follow_link_to_card(tab: BrowserTab, card: Str) {
  tab.visit("{tab.address().cut('#').0}#step-{card}")
  wait(1s)
  expect tab.count(css("#step-{card}.current")) == 1
}

pub fn focused(tab: BrowserTab) -> Text {
  if tab.count(css(":focus")) == 0 { "" } else { tab.name_of(css(":focus")) }
}

// Presses Enter on a button that offers the arrow keys, and Tab anywhere else.
pub fn go_onward(tab: BrowserTab) {
  tab.press(if focused(tab).ends_with("with the arrow keys") { "enter" } else { "tab" })
}

// It doesn't wait for the page to finish scrolling, as a quick reader wouldn't.
pub fn go_on_to(tab: BrowserTab, name: Str) {
  for _ in 0..12 {
    go_onward(tab)
    if focused(tab) == name { break }
  }

  expect focused(tab) == name
}

// The surface that's drawn on. The stage has one at the cards "sales", "guess" and "play".
pub const pad = css("#stage .pad")

// Drags across the pad. Columns count from 0 for January, and heights are percentages of the pad's.
pub fn draw(tab: BrowserTab, points: [(Int, F64)]) {
  for i, (column, height) in points {
    tab.point_at(pad, F64(column) + 0.5, 100.0 - height)
    if i == 0 { tab.pointer_down() }
  }

  tab.pointer_up()
}

pub fn draw_ramp(tab: BrowserTab) { draw(tab, [(0, 20.0), (11, 90.0)]) }

// Presses Enter on the button that hands a card's chart the keys.
pub fn hand_keys(tab: BrowserTab, card: Str) {
  tab.press_in(css("#step-{card} .to-chart"), "enter")
  expect tab.is_focused(pad)
}

// The shapes are offered in several places, and pressing one scrolls there.
pub fn choose_shape(tab: BrowserTab, place: Str, label: Str) {
  tab.click(css("{place} .shapes button", text: label))
}

pub fn shapes_pressed(tab: BrowserTab, place: Str) -> List<Text> {
  tab.texts(css("{place} .shapes [aria-pressed=true]"))
}

// The stage's bars and the address both have these sales.
pub fn expect_sales(tab: BrowserTab, expected: Plan) {
  expect sales_shown(tab) == expected.map(sold => sold.with_commas())
  (_, text) = tab.address().cut_text("?sales=")
  expect link.read(text else link.write(opening)) == expected
}

pub fn numbers(tab: BrowserTab, selector: Str) -> List<Int> {
  tab.texts(css(selector)).filter_map(text => text.to_int())
}

// The forecast cells in one row of a chapter's triangle.
pub fn forecast_cells(tab: BrowserTab, chapter: Str, bought: Int) -> List<Int> {
  numbers(tab, "{chapter} .triangle tbody tr:nth-child({bought + 1}) .coming")
}

// The headings of the panels beside a chapter's triangle.
pub fn panel_headings(tab: BrowserTab, chapter: Str = "#ledger") -> List<Text> {
  tab.texts(css("{chapter} .panels h3"))
}

// Those headings, when the chosen month is in the books.
pub fn headings_for(month: Str) -> List<Text> { ["↓ Sent back in {month}", "→ Bought in {month}"] }

pub fn check_rows(tab: BrowserTab, chapter: Str) -> List<Text> {
  tab.texts(css("{chapter} .hindsight tbody tr"))
}

// The sales of 2027, as the stage's bars give them.
pub fn sales_shown(tab: BrowserTab) -> List<Text> {
  List.filled_by(12, i => {
    name =
      tab.name_of(css(`#stage .sales-bar[aria-label^="` + calendar.name_and_year(i + 6) + `"]`))
    (_, after) = name.cut_text(": ")
    (after else "").cut_text(", ").0
  })
}

// What a screen reader calls each of the things that a selector matches, if they're siblings.
pub fn names(tab: BrowserTab, selector: Str) -> List<Text> {
  (parent, some(kind)) = selector.cut_last(' ') else panic("it needs a parent")
  List.filled_by(tab.count(css(selector)), i => {
    tab.attribute(css("{parent} :nth-child({i + 1} of {kind})"), "aria-label") else ""
  })
}

// Checks that a sales chart marks just the model's incomplete months, in words and with stripes.
pub fn expect_sales_marked(tab: BrowserTab, chart: Str, known: Model) {
  incomplete = known.incomplete().map(month => {
    "{model.name_of(month)}: {known.sold[month].with_commas()}, incomplete"
  })

  expect names(tab, "{chart} .sales-bar.striped") == incomplete
  expect tab.count(css("{chart} .sales-bar.finished")) == known.viewed + 1 - incomplete.size
  expect tab.count(css("{chart} .sales-bar.planned")) == 17 - known.viewed
}
