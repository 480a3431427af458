/* The story has three layouts, and this sheet alone chooses among them, by the window's size.

   Roomy     Over 56rem wide and over 34rem high. The stage is beside the cards.
   Short     At most 34rem high, and at least 34rem wide, like a phone on its side. The stage is
             beside the cards, and has all of the window's height.
   Stacked   Any other window, like an upright phone. The stage is on top, and the cards slide under it.

   The last two are compact, with smaller type and margins. In any layout, a stage that's too short
   for three charts leaves some out. That goes by the stage's own height, so it's in stage.css. */

/* Roomy, and whatever the other layouts don't change. */
.story {
  --line: 55svh;
  display: grid; grid-template-columns: minmax(19rem, 24rem) minmax(0, 1fr); gap: 3rem;
  max-width: 84rem; margin: 0 auto; padding: 0 2rem;
}

#reading-line { position: fixed; top: var(--line) }

.pinned { container: stage / size; position: sticky; top: 0; grid-area: 1 / 2; align-self: start; height: 100svh; max-height: 60rem; padding: 1.5rem 0 }
.cards { grid-area: 1 / 1; padding: 16svh 0 10svh }

.step { min-height: 46svh; padding-bottom: 3rem; scroll-margin-top: 16svh; opacity: 0.3; transition: opacity 250ms }
.step.tall { min-height: 84svh }
.step.current, .step:has(:global(button:focus), .words:focus-visible) { opacity: 1 }

.words { display: grid; gap: 0.9rem; font-size: 1.05rem; line-height: 1.55 }
.words > * { margin: 0 }
.words:focus-visible { border-radius: 4px; outline: 2px solid var(--soft-ink); outline-offset: 0.5rem }
h2 { font-size: 2rem; line-height: 1.1 }
h3 { font-size: 3.2rem; line-height: 0.9 }
h3.delighted { color: var(--forecast) }
h3.worried { color: var(--guess) }
h3.alarmed, h3.panicked { color: var(--returns) }

blockquote { display: flex; align-items: end; gap: 0.6rem; padding: 0; border: 0; color: inherit }
blockquote p {
  margin: 0; padding: 0.55rem 0.9rem; border: 1px solid var(--rule); border-radius: 16px 16px 16px 4px;
  background: var(--sheet); font-size: 0.95rem; line-height: 1.35;
}
blockquote small { display: block; font-size: 0.72rem; color: var(--soft-ink) }
.face { display: grid; flex: none; place-items: center; width: 2rem; height: 2rem; border-radius: 50%; color: #20223c; font-size: 0.85rem; font-weight: 700 }
.maya { background: #f6c9a8 }
.dev { background: #bfe3d4 }
.ruth { background: #cfd2f7 }
.otis { background: #f3df9b }

/* Compact. The stage gets a second name, which stage.css and pad.css ask for in place of this query. */
@media (max-width: 56rem), (max-height: 34rem) {
  .pinned { container-name: stage compact-stage }
  .words { gap: 0.55rem; font-size: 0.95rem; line-height: 1.45 }
  h2 { font-size: 1.4rem }
  h3 { font-size: 2.2rem }
}

/* Short. */
@media (max-height: 34rem) and (min-width: 34rem) {
  .story { grid-template-columns: minmax(12rem, 1fr) minmax(0, 2fr); gap: 1rem; padding: 0 0 0 1rem }
  .pinned { padding: 0 }

  /* A long label would widen its card, and push the words under the stage. */
  .to-chart { height: auto; min-height: 1.75rem; white-space: normal }
}

/* Stacked. */
@media (max-width: 56rem) and (height > 34rem), (width < 34rem) {
  :root { --stage: clamp(56svh, 19rem, 68svh) }
  .story { --line: 80svh; display: block; padding: 0 }
  .pinned { z-index: 2; height: var(--stage); padding: 0 }
  .cards { max-width: 36rem; margin: 0 auto; padding: 1rem 1.1rem 0 }
  .step { min-height: 40svh; scroll-margin-top: calc(var(--stage) + 2svh) }
  .step.tall { min-height: 60svh }

  /* Tab mustn't stop on a button that's under the stage. */
  :root:has(.cards :global(button:focus-visible)) { scroll-padding-top: calc(var(--stage) + 2svh) }
  .cards:has(:global(button:focus-visible)) .step { scroll-margin-top: 0 }
}
