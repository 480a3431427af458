.pad {
  position: absolute; top: 0; right: 0; width: calc(100% * 12 / 18); height: 100%;
  border-radius: 6px 6px 0 0; outline: 2px dashed color-mix(in srgb, currentColor 55%, transparent); outline-offset: 0;
  background: color-mix(in srgb, currentColor 6%, transparent);
  cursor: crosshair; touch-action: pan-y pinch-zoom; user-select: none;
}
.pad:focus-visible { outline: 2px solid currentColor }

.cursor { fill: currentColor; opacity: 0 }
.pad:is(:hover, :focus-visible) .cursor { opacity: 0.12 }

.readout {
  display: none; position: absolute; z-index: 1; translate: -50% -8px; padding: 0.1em 0.45em;
  border: 1px solid; border-radius: 6px; background: var(--sheet); font-size: 0.8rem; pointer-events: none;
}
.pad:is(:hover, :active, :focus-visible) ~ .readout { display: block }

.hint {
  position: absolute; top: 0.6rem; right: 0.6rem; padding: 0.25em 0.8em; border: 1.5px solid; border-radius: 2em;
  background: var(--sheet); font-size: 0.85rem; font-weight: 700; pointer-events: none;
}
.pad:is(:hover, :active, :focus-visible) ~ .hint { opacity: 0 }

/* This lies over 2026, where there's nothing to draw. */
.keys {
  display: none; position: absolute; top: 0; left: 0; padding: 0.25em 0.6em;
  border: 1.5px solid; border-radius: 6px; background: var(--sheet); font-size: 0.85rem; line-height: 1.25; white-space: nowrap; pointer-events: none;
}
.pad:focus-visible ~ .keys { display: grid }

/* story/story.css says when the stage is compact. */
@container compact-stage (min-width: 0) {
  .keys { padding: 0.1em 0.25em; font-size: 0.66rem; line-height: 1.15 }
}

/* Where 2026 is too narrow for it, it covers the scale's labels too. */
@media (width < 24rem), (max-height: 34rem) and (max-width: 44rem) {
  .keys { left: -2.6rem }
}

@container (height < 4rem) {
  .hint { top: 2px; right: 2px; padding-block: 0; font-size: 0.66rem }
}

@media (forced-colors: active) {
  .pad { outline-color: currentColor; background: none }
  .cursor { fill: none; stroke: currentColor; vector-effect: non-scaling-stroke }
  .pad:is(:hover, :focus-visible) .cursor { opacity: 1 }
}
