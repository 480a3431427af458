.spread { display: grid; grid-template-columns: minmax(0, 1fr) 17.5rem; gap: 1rem }
.triangle-sheet { padding: 0.7rem 1rem }
.panels { display: grid; grid-auto-rows: 1fr; gap: 1rem }
.recent-switch { width: fit-content; margin: 0 0 0.3rem auto; font-size: 0.85rem }

footer { display: flex; flex-wrap: wrap; justify-content: space-between; gap: 0.2rem 1.5rem; margin-top: 0.7rem; font-size: 0.8rem }
.key { display: flex; flex: 100%; flex-wrap: wrap; gap: inherit; color: var(--soft-ink) }
.key > :first-child { margin-right: auto }
.key .swatch.dashed { border: 1px dashed; background: none }

@media (max-width: 76rem) {
  .spread { grid-template-columns: minmax(0, 1fr) }
  .panels { grid-template-columns: repeat(auto-fit, minmax(16rem, 1fr)); grid-auto-rows: auto }
}

@media (max-width: 56rem) {
  .triangle-sheet { padding: 0.5rem 0.4rem }
}
