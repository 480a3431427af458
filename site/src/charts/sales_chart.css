.sales-bar { position: absolute; bottom: 0; width: 4.4%; translate: -50%; border-radius: 4px 4px 0 0; color: var(--sales) }
.finished { background: currentColor }
.incomplete { box-shadow: inset 0 0 0 1px currentColor }
.planned {
  background: color-mix(in srgb, currentColor 10%, transparent);
  box-shadow: inset 0 0 0 1px color-mix(in srgb, currentColor 35%, transparent);
}

@media (forced-colors: active) {
  .planned { background: none; box-shadow: inset 0 0 0 1px currentColor }
}
