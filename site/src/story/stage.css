#stage { display: flex; flex-direction: column; gap: 0.6rem; height: 100%; padding: 1rem 1.5rem 1.4rem 1rem }

header { display: flex; align-items: center; justify-content: space-between; gap: 0.5rem; padding-left: 0.4rem }
.date { margin: 0; font: 700 1.5rem/1.1 var(--font-heading) }
dl { display: flex; gap: 2rem; margin: 0; text-align: right }
dl div { position: relative; min-width: 3.6rem }
dt { font-size: 0.72rem; color: var(--soft-ink); white-space: nowrap }
dd { margin: 0; font-size: 1.5rem; font-weight: 700; line-height: 1.1; font-variant-numeric: tabular-nums }

/* The three figures read as a sum. */
dl div + div::before { content: "÷"; position: absolute; right: calc(100% + 0.6rem); bottom: 0; color: var(--soft-ink); font-size: 1.1rem }
dl div:last-child::before { content: "=" }

figure { display: flex; flex: 5; flex-direction: column; margin: 0; transition: flex-grow 300ms }
figcaption { display: flex; align-items: baseline; justify-content: space-between; gap: 0.5rem; margin: 0 0 0.55rem 0.4rem; font-size: 0.85rem }
figcaption span { color: var(--soft-ink); font-size: 0.75rem }

/* The chart that's being drawn on gets more room. */
figure.tall { flex: 8 }

/* No chart is squashed further than its labels allow, and the one that the card is about has over 50 pixels. */
.sales :global(.plot) { min-height: 1.9rem }
.returns :global(.plot) { min-height: 3.15rem }
.rates :global(.plot) { min-height: 2.8rem }
.subject :global(.plot) { min-height: max(3.25rem, 52px) }

.truth { position: absolute; inset-inline: 0; border-top: 2px solid var(--ink); margin-bottom: -1px }
.truth b { position: absolute; bottom: 4px; left: 0.4rem; font-size: 0.85rem }

.returns { position: relative; flex: 3.4; margin: -0.5rem 0 0.5rem }
.returns figcaption { position: absolute; top: 0.5rem; right: 0 }
.returns .on-left { right: auto; left: 0 }

/* story.css says what the layouts are, and when the stage is compact. */
@container compact-stage (min-width: 0) {
  #stage { gap: 0.3rem; padding: 0.5rem 1.1rem 0.6rem 0.3rem; border-width: 0 0 1px; border-radius: 0 }
  .returns { margin: 0 0 0.15rem }
  .date, dd { font-size: 1rem }
  dl { gap: 1.1rem }
  dl div { min-width: 2.9rem }
  dl div + div::before { right: calc(100% + 0.2rem); font-size: 0.8rem }
  figcaption { margin-bottom: 0.4rem; font-size: 0.75rem; line-height: 1.2 }
  figcaption span, dt { font-size: 0.66rem }
}

/* With no room beside the routes' counts, the caption goes below them. */
@container stage (width < 28rem) {
  .returns figcaption { top: 16% }
}

/* A short stage leaves out the piles, and then all but the chart that the card is about. */
@container stage (height < 18.5rem) {
  .returns { display: none }
}

@container stage (height < 15rem) {
  #stage { gap: 0.15rem; padding-block: 0.2rem 0.1rem }
  .date { font-size: 0.85rem }
  dt { line-height: 1.1 }
  figure:not(.subject) { display: none }
}

/* Otherwise the sales chart always shows, and its months serve for all. */
@container stage (height >= 15rem) {
  .rates :global(.axis) { display: none }
}

/* The prediction's dots are rings, since a theme's colors may be much alike. */
@media (forced-colors: active) {
  .prediction :global(.dot)::before { inset: -1px; border: 2px solid; background: var(--sheet) }
}
