// Keeps the keyboard's place in the story. The stage comes before all of the cards, so Tab can't
// find its charts in the story's order, and the focus has to be carried from a card to its chart
// and back.
import browser
import ../charts/pad
import ./steps { Step }

// Gives the focus to a card, and leaves the page where it is.
fn give_to_card(step: Step) {
  document.element("#{step.id()} .words").focus(prevent_scroll: true)
}

// For a button that's about to go. The browser can't always hold the page still by itself, when the
// cards' words change along with the sales.
pub action keep_place(step: Step) {
  restart if running

  give_to_card(step)
  card = document.element("#{step.id()}")
  before = card.get_bounding_client_rect().y
  await next_draw()
  moved = card.get_bounding_client_rect().y - before
  if moved.abs() >= 1.0 { window.scroll_by(top: moved, behavior: :instant) }
}

// It scrolls at once, since a chart takes keys only while its card is being read.
pub action give_to_chart(step: Step) {
  restart if running

  steps.jump_to(step)
  await next_draw()
  document.element("#stage .pad").focus(prevent_scroll: true, focus_visible: true)
}

// Takes the keys from a chart, or from whatever else had them, so that they scroll the page.
pub action give_to_stage(press: PointerEvent) {
  restart if running

  // The browser focuses the pad after this event, so the stage has to wait to take the keys back.
  if pad.is_focused_by(press) { _ = await Window.next_frame() }
  document.element(".pinned").focus(prevent_scroll: true)
}

// Moves the focus just before the browser acts on Tab, which then goes on from the card being read.
pub fn leave_stage(event: KeyEvent) {
  if event.key != "Tab" { return }

  // The stage itself has the focus once a chart has been drawn on by pointer, or scrolled away.
  if event.target_is_self { return give_to_card(steps.current) }
  document.element("#{steps.current.id()} .to-chart").focus(prevent_scroll: not event.shift)
  if event.shift { event.prevent_default() }
}
