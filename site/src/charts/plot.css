.plot, .axis { margin-left: 2.6rem; font-size: 0.72rem; font-variant-numeric: tabular-nums }

.plot { container-type: size; position: relative; flex: 1; min-height: 0; border-bottom: 1px solid var(--soft-ink) }

.gridline { position: absolute; inset-inline: 0; border-top: 1px solid var(--rule) }
.gridline span { position: absolute; right: 100%; padding-right: 0.45rem; translate: 0 -50%; color: var(--soft-ink); line-height: 1.1 }

.line { position: absolute; inset: 0; width: 100%; height: 100%; overflow: visible; pointer-events: none }
.line path { fill: none; stroke: currentColor; stroke-width: 2.5; stroke-linejoin: round; stroke-linecap: round; vector-effect: non-scaling-stroke }
.line .dashed { stroke-width: 2; stroke-dasharray: 1 5 }

.dot { position: absolute; width: 8px; height: 8px; translate: -50% 50% }
.dot::before { content: ""; position: absolute; inset: 0; border-radius: 50%; background: currentColor }
.dot.beyond::before { inset: -3px; border-radius: 0; clip-path: polygon(50% 0, 100% 100%, 0 100%) }
.dot span {
  position: absolute; bottom: 100%; left: 50%; z-index: 1; translate: -50% calc(var(--drop) - 4px);
  padding: 0 0.25em; border-radius: 4px; background: color-mix(in srgb, var(--sheet) 85%, transparent);
  font-size: 0.85rem; font-weight: 700; line-height: 1.3; white-space: nowrap;
}

/* A label near an edge of the plot is moved inward. One that's taller than the room above its dot drops
   below it, and the factor of 1000 makes that all or nothing. */
.dot span { --drop: clamp(0px, (100% + 4px - var(--room-above)) * 1000, 100% + 15px) }
.dot.last span { left: auto; right: -0.6rem; translate: 0 calc(var(--drop) - 4px) }

.axis {
  container-type: inline-size; display: grid; grid-template-columns: repeat(18, minmax(0, 1fr));
  padding-top: 3px; color: var(--soft-ink); line-height: 1.2; text-align: center;
}
.axis .current { color: var(--ink); font-weight: 700 }
.axis small { display: flex; justify-content: center; font-size: 0.62rem; font-weight: 400 }
.axis .initial { display: none }

@container (max-width: 30rem) {
  .axis .short { display: none }
  .axis .initial { display: inline }
}

/* A strong gridline at zero would swallow the lowest bars and piles. */
@media (forced-colors: active) {
  .gridline:first-child { border-color: transparent }
}
