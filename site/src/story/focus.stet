// The stage comes before all of the cards, so Tab can't find its charts in the story's order. These
// carry the focus from a card to its chart and back.
import browser
import ./steps { Step }

// Gives the focus to a card, and leaves the page where it is.
pub fn give_to_card(step: Step) { document.element("#{step.id()} .words").focus(prevent_scroll: true) }

// It scrolls at once, since a chart takes keys only while its card is being read.
pub action give_to_chart(step: Step) {
  restart if running

  steps.jump_to(step)
  await next_draw()
  document.element("#stage .pad").focus(prevent_scroll: true, focus_visible: true)
}

// Moves the focus just before the browser acts on Tab, which then goes on from the card being read.
pub fn leave_stage(event: KeyEvent) {
  if event.key != "Tab" { return }

  // The stage itself has the focus once a chart has been scrolled away.
  if event.target_is_self { return give_to_card(steps.current) }
  document.element("#{steps.current.id()} .to-chart").focus(prevent_scroll: not event.shift)
  if event.shift { event.prevent_default() }
}
