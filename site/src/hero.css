.hero {
  display: grid; grid-template-columns: minmax(0, 5fr) minmax(0, 6fr); gap: 2rem; align-items: end;
  min-height: min(88svh, 52rem); padding: 2rem max(2rem, 50% - 40rem) 0;
  background: linear-gradient(#12143a, #2b2f78 70%, #54479a); color: #f8f4ec; overflow: hidden;
}

.title { align-self: center; padding-bottom: 2rem }
h1 { margin: 0; font-size: clamp(3rem, 7.2vw, 6rem); line-height: 0.98; letter-spacing: -0.02em }
h1 em { display: block; color: #ffa58f }
p { max-width: 29rem; margin: 1.5rem 0 2rem; font-size: 1.25rem; line-height: 1.5; color: #dcdcf5 }
.button { height: auto; padding: 0.7rem 1.4rem; border: 0; border-radius: 2rem; background: #f8f4ec; color: #20223c; font-size: 1rem; font-weight: 700 }

svg { display: block; width: 100%; height: auto; overflow: visible }
.shade-0 { fill: #f8f4ec }
.shade-1 { fill: #c9cffa }
.shade-2 { fill: #9eaaf5 }
.mattress.returning { fill: #ff8c72 }
.stitches { stroke: #2b2f78; stroke-width: 2.5; stroke-linecap: round; stroke-dasharray: 0 16; opacity: 0.45 }
.moon, .star, .blanket { fill: #f5d98a }
.star { opacity: 0.7 }
.pillow { fill: #fff }
.head { fill: #c98a62 }
.snore { fill: #dcdcf5; font-family: var(--font-heading); font-style: italic }

@media (max-width: 56rem) {
  .hero { grid-template-columns: minmax(0, 1fr); gap: 0; padding: 3rem 1.2rem 0 }
  .title { position: relative; padding-bottom: 0.5rem }
  p { margin: 1rem 0 1.4rem; font-size: 1.05rem }
  svg { max-width: 34rem; justify-self: end; overflow: hidden }
}

@media (forced-colors: active) {
  .mattress, .pillow, .blanket { stroke: CanvasText }
}
