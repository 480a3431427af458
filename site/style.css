@import "stet/look";

@palette { color: #4353b8; gray: warm }

:root {
  --font-heading: "Iowan Old Style", "Palatino Linotype", Palatino, Georgia, "Liberation Serif", serif;
  --radius: 10px;

  --paper: light-dark(#f8f4ec, #14162a);
  --sheet: light-dark(#fffefb, #1d2039);
  --ink: light-dark(#20223c, #eeeaf4);
  --soft-ink: light-dark(#63637a, #a9a9c2);
  --rule: light-dark(#e6e0d4, #313553);

  /* Each of these means one thing, in the charts and in the prose. */
  --sales: light-dark(#4a5bc0, #8f9df5);
  --returns: light-dark(#c9432b, #ff8c72);
  --guess: light-dark(#946500, #f0c35a);
  --finished: light-dark(#20223c, #eeeaf4);
  --forecast: light-dark(#0b7a72, #52d1c2);
  --bad: light-dark(#a62a9c, #ee8be4);
}

body { background: var(--paper); color: var(--ink) }

h1, h2, h3 { font-family: var(--font-heading); text-wrap: balance }

:where(main) button:not(.plain, .ghost, .primary) { border: 1px solid light-dark(#d3ccbd, #454a70); background: var(--sheet) }
:where(main) button:not(.plain, .ghost, .primary):enabled:hover { border-color: var(--soft-ink) }

.sales-ink { color: var(--sales) }
.returns-ink { color: var(--returns) }
.guess-ink { color: var(--guess) }
.forecast-ink { color: var(--forecast) }
.bad-ink { color: var(--bad) }

/* Stripes always mean that a month's trials are still running. */
.striped {
  background: repeating-linear-gradient(
    135deg,
    currentColor 0 2px,
    color-mix(in srgb, currentColor 22%, transparent) 2px 6px
  );
}

.swatch { display: inline-block; width: 0.85em; height: 0.85em; margin-right: 0.4em; border-radius: 2px; vertical-align: -0.08em }
.swatch:not(.striped) { background: currentColor }

.sheet { background: var(--sheet); border: 1px solid var(--rule); border-radius: 16px }

.kicker { font-size: 0.75rem; font-weight: 700; letter-spacing: 0.09em; text-transform: uppercase; color: var(--soft-ink) }

@media (prefers-reduced-motion: no-preference) {
  html { scroll-behavior: smooth }
}

.chapter { display: grid; grid-template-columns: minmax(0, 1fr); gap: 1.25rem; max-width: 84rem; margin: 0 auto; padding: 3rem 2rem }

.prose { display: grid; gap: 0.9rem; max-width: 44rem; font-size: 1.1rem; line-height: 1.55 }
.prose > * { margin: 0 }
.prose h2 { font-size: clamp(1.8rem, 4vw, 2.75rem); line-height: 1.08 }

@media (max-width: 56rem) {
  .chapter { gap: 1rem; padding: 2rem 0.6rem }
  .prose { padding-inline: 0.5rem; font-size: 1rem }
}

/* A contrast theme would wipe out every fill, so the marks keep theirs, and use the theme's colors. */
@media (forced-colors: active) {
  :root {
    --paper: Canvas; --sheet: Canvas; --ink: CanvasText; --soft-ink: CanvasText; --rule: GrayText;
    --sales: CanvasText; --returns: CanvasText; --finished: CanvasText; --forecast: CanvasText;
    --guess: LinkText; --bad: LinkText;
  }

  figure, .triangle, .progress, .swatch { forced-color-adjust: none }
  .swatch.striped { box-shadow: inset 0 0 0 1px currentColor }
  .swatch.guess-ink { border: 2px solid; border-radius: 50%; background: none }
}
