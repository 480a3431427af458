.shapes { display: flex; flex-wrap: wrap; gap: 0.4rem }

button { gap: 0.5rem; padding-inline: 0.7rem; font-size: 0.85rem }
.shapes button[aria-pressed="true"] { border-color: var(--sales); background: color-mix(in srgb, var(--sales) 14%, var(--sheet)); color: var(--ink) }
svg { width: 1.9rem; height: 1.1rem; fill: var(--sales) }

@media (forced-colors: active) {
  .shapes button[aria-pressed="true"] { background: var(--ink); color: var(--sheet); forced-color-adjust: none }
  svg { fill: currentColor }
}
