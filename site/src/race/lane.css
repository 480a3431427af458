.lane { display: flex; flex-direction: column; height: 9.3rem; margin: 0 }
.headline { color: var(--returns) }
.finished { color: var(--finished) }
.forecast { color: var(--forecast) }

figcaption { display: flex; align-items: center; justify-content: space-between; gap: 0.5rem; margin: 0 0 0.3rem 0.4rem; color: inherit; font-size: 0.9rem; line-height: 1.25 }
small { color: var(--soft-ink); font-size: 0.75rem }

.outcome { padding: 0.15em 0.7em; border: 1.5px solid var(--rule); border-radius: 1em; color: var(--soft-ink); font-size: 0.78rem; white-space: nowrap }
.noticed { border-color: var(--bad); color: var(--bad); font-weight: 700 }
.winner { background: var(--bad); color: var(--sheet) }

.alarm { position: absolute; inset-inline: 0; top: 0; border-bottom: 1px solid var(--guess); background: color-mix(in srgb, var(--guess) 7%, transparent) }
.alarm small { position: absolute; bottom: 1px; left: 0.3rem; color: var(--guess); font-size: 0.68rem }
.without { opacity: 0.7 }
.band { position: absolute; inset-block: 0; background: color-mix(in srgb, var(--bad) 18%, transparent); pointer-events: none }
.ring { position: absolute; width: 18px; height: 18px; translate: -50% 50%; border: 2.5px solid var(--bad); border-radius: 50%; pointer-events: none }

@media (prefers-reduced-motion: no-preference) {
  .ring { animation: close-in 500ms ease-out }
}

@keyframes close-in { from { scale: 4; opacity: 0 } }

@media (max-width: 56rem) {
  figcaption small { display: block; font-size: 0.64rem }
  .outcome { font-size: 0.66rem }
}

/* On a phone the outcome takes two lines, which leaves the reading room for one. */
@media (max-width: 30rem) {
  .outcome { flex: none; max-width: 8.2rem; text-align: center; white-space: normal }

  /* So does "just over 18%", which would run off the chart in November. */
  .lane :global(.dot span) { width: max-content; max-width: 5.2em; line-height: 1.1; text-align: center; white-space: normal }
}

@media (forced-colors: active) {
  .band { border-inline: 2px dashed var(--bad) }
  .without { opacity: 1 }
}
