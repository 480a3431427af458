#outlook { margin-top: 3.5rem }

.pair { display: grid; grid-template-columns: minmax(0, 2fr) minmax(0, 3.4fr); gap: 1rem }

figure { display: flex; flex-direction: column; min-height: 15rem; margin: 0; padding: 1rem 1.1rem }
figcaption { color: var(--ink); font-size: 0.95rem }
figcaption small { display: block; color: var(--soft-ink) }
.bars { display: flex; flex: 1; align-items: end; gap: 4px; height: 9rem; min-height: 9rem; margin-top: 1.8rem; border-bottom: 1px solid var(--soft-ink) }
.bars div { position: relative; flex: 1; border-radius: 4px 4px 0 0; background: var(--returns) }
.bars span { position: absolute; inset: auto 0 100%; font-size: 0.72rem; text-align: center }
.nights { display: flex; justify-content: space-between; padding-top: 0.2rem; font-size: 0.72rem; color: var(--soft-ink) }

#forecasts { display: grid; grid-template-columns: minmax(0, 1fr); align-items: center; padding: 0.6rem 1.1rem }
#forecasts :global(:is(tr, th)) { --row-background: var(--sheet); background: var(--sheet) }
.rough { margin: 0.5rem 0 0.3rem; color: var(--soft-ink); font-size: 0.85rem }
.progress { display: flex; width: 9rem; height: 0.6rem; margin-block: 0.25rem 0.4rem; overflow: hidden; border-radius: 3px }
.back { background: var(--returns) }

@media (max-width: 66rem) {
  .pair { grid-template-columns: minmax(0, 1fr) }
}
