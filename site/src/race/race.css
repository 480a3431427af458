.bench { display: grid; grid-template-columns: 20rem minmax(0, 1fr); gap: 2.5rem }
.settings { display: grid; align-content: start; gap: 1.4rem }

fieldset { display: grid; gap: 0.6rem; min-width: 0; margin: 0; padding: 0; border: 0 }
legend { margin-bottom: 0.5rem; padding: 0; font-weight: 700 }

.months { display: grid; grid-template-columns: repeat(6, minmax(0, 1fr)); gap: 0.3rem }
.months button { padding-inline: 0 }
.months button[aria-pressed="true"] { border-color: var(--bad); background: var(--bad); color: var(--sheet); font-weight: 700 }

.fault { display: flex; align-items: baseline; gap: 0.6rem; margin: 0 }
.fault small { display: block; font-weight: 400; color: var(--soft-ink) }
.severity { margin: 0.3rem 0 0; max-width: none }

#result { display: grid; align-content: start; gap: 0.6rem; padding-top: 1.2rem; border-top: 1px solid var(--rule) }
#result > * { margin: 0 }
#result h3 { color: var(--bad); font-size: 1.7rem; line-height: 1.1 }
#result p { color: var(--soft-ink); font-size: 0.92rem }

.track { display: grid; grid-template-columns: minmax(0, 1fr); gap: 0.8rem; padding: 0.8rem 1.5rem 1.2rem 1rem }
header { display: flex; align-items: center; gap: 1rem; padding-left: 0.4rem }
header button { width: 5rem }
figure { display: flex; flex-direction: column; height: 9.2rem; margin: 0 }
figcaption { display: flex; justify-content: space-between; margin: 0 0 0.4rem 0.4rem; font-size: 0.9rem }
figcaption small { color: var(--soft-ink); font-size: 0.75rem }
.target { position: absolute; inset-block: 0; cursor: pointer }
.target:hover { background: color-mix(in srgb, var(--bad) 14%, transparent) }

/* On a narrow screen the months are right above the charts, and the other settings follow. */
@media (max-width: 56rem) {
  .bench { grid-template-columns: minmax(0, 1fr); gap: 1rem }
  .settings { display: contents }
  .settings > * { order: 2; padding-inline: 0.5rem }
  .settings > :first-child { order: 0 }
  #result { order: 1 }
  .track { padding: 0.6rem 1.1rem 0.8rem 0.2rem }
  header { gap: 0.5rem }
}
