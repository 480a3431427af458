.pile {
  position: absolute; bottom: 0; width: 4.4%; translate: -50%; border-radius: 3px 3px 0 0; opacity: 0.45;
  background: repeating-linear-gradient(to top, var(--returns) 0 4px, transparent 4px 5px);
}
.pile.latest { opacity: 1; transform-origin: bottom }

.routes { position: absolute; inset: 0; color: var(--returns); pointer-events: none }
svg { position: absolute; inset: 0; width: 100%; height: 100%; overflow: visible }
path { fill: none; stroke: currentColor; opacity: 0.28; vector-effect: non-scaling-stroke }

/* Three figures have to fit in a month's column. */
.count { position: absolute; left: var(--from); top: var(--start); translate: -50% -100%; font-size: min(1em, 3cqw); line-height: 1.2 }

.mattress {
  position: absolute; left: var(--from); top: var(--start); width: 18px; height: 7px; translate: -50% -50%; opacity: 0;
  border: 1.5px solid currentColor; border-radius: 3px; background: var(--sheet);
}

@media (prefers-reduced-motion: no-preference) {
  .pile.latest { animation: grow 700ms ease-out }
  .mattress { animation: across 1100ms cubic-bezier(0.33, 0, 0.67, 1), down 1100ms linear }
}

@keyframes grow { from { scale: 1 0 } }
@keyframes across { to { left: var(--to) } }
@keyframes down {
  from { rotate: -14deg }
  10%, 90% { opacity: 1 }
  to { top: var(--landing) }
}

@media (max-width: 56rem) {
  .count { font-size: min(0.56rem, 3cqw) }
  .mattress { width: 12px; height: 5px }
}

@media (forced-colors: active) {
  .pile, path { opacity: 0.6 }
}
