section { display: grid; align-content: start; gap: 0.45rem; padding: 1rem 1.1rem; font-size: 0.85rem; line-height: 1.4 }
section > * { margin: 0 }
h3 { font-size: 1.1rem }
.division, .sum { font-size: 1.45rem; font-weight: 700; line-height: 1.1; font-variant-numeric: tabular-nums }
ul { padding: 0; list-style: none; color: var(--soft-ink) }
li { margin: 0 }
li b { display: inline-block; min-width: 1.7rem; color: var(--ink); text-align: right }
.foreseen { font-style: italic }
.foreseen b { color: var(--forecast) }
