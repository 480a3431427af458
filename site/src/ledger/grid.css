table { width: 100%; margin: 0; border-collapse: separate; border-spacing: 0; table-layout: auto; font-size: 0.72rem; font-variant-numeric: tabular-nums; line-height: 1 }
th, td { height: 1.55rem; padding: 0; border: 0; background: none; font-size: inherit; text-align: center; vertical-align: middle; white-space: nowrap }
th { color: var(--soft-ink); font-weight: 400 }
button { display: block; width: 100%; height: 100%; min-height: 0; font: inherit; text-align: inherit; color: inherit; cursor: pointer }
button:disabled { opacity: 0.4; cursor: default }

.titles th, thead .label { color: var(--ink); font-weight: 700 }
.titles th { text-align: left }
.label { width: 7%; padding-right: 0.5rem; text-align: right }
.month { width: 3.3% }
.month button { padding-block: 0.2rem; white-space: nowrap }
.month small { display: block; margin-top: 0.1rem; color: inherit; font-size: 0.85em; line-height: inherit }
.total, .to-come, .sold { width: 4%; padding-right: 0.3rem; text-align: right }
.rate { padding-left: 0.6rem; text-align: left }
td.total, .totals td { color: var(--returns); font-weight: 700 }
th.to-come { white-space: normal }
td.to-come, .totals-to-come td { color: var(--forecast); font-style: italic; font-weight: 700 }
td.sold, .sales td { color: var(--sales) }
.sales td { font-size: 0.8em; font-weight: 400 }
.headlines td { font-weight: 700 }
tfoot span { padding-inline: 1.5px }
.totals > * { border-top: 1px solid var(--soft-ink) }
.total { border-left: 1px solid var(--soft-ink) }
.earlier .label { font-style: italic }
.incomplete { color: var(--soft-ink) }
.incomplete b { font-weight: 400 }
.incomplete small { display: block; font-size: 0.8em; font-style: italic }

.cell, .coming, td.open { border: 1px solid var(--sheet); background-clip: padding-box }
.cell { background-color: color-mix(in srgb, var(--returns) calc(12% + var(--strength) * 0.85), transparent); cursor: pointer }
.cell > span, .coming > span { display: grid; place-items: center; height: 100% }
.cell.strong { color: var(--sheet) }
.cell.zero { background-color: color-mix(in srgb, var(--ink) 4%, transparent); color: color-mix(in srgb, var(--ink) 25%, transparent) }
td.open { color: color-mix(in srgb, var(--sales) 55%, transparent); background: repeating-linear-gradient(135deg, currentColor 0 2px, transparent 2px 6px) padding-box }

/* A forecast is dashed and slanted, so that it can be told from real returns without its color. */
.coming { outline: 1px dashed var(--forecast); outline-offset: -2px; background-color: color-mix(in srgb, var(--forecast) calc(var(--strength) * 0.3), transparent); font-style: italic; cursor: pointer }

/* The chosen month's column and row are outlined, and cross on the diagonal. */
table { --chosen: var(--returns) }
.looking-ahead { --chosen: var(--forecast) }
.in-column { --column: inset 2px 0 var(--chosen), inset -2px 0 var(--chosen) }
.in-row > * { --row: inset 0 2px var(--ink), inset 0 -2px var(--ink) }
.in-column, .in-row > * { box-shadow: var(--column, 0 0 transparent), var(--row, 0 0 transparent) }
:is(.cell, .coming).in-column, .in-row :is(.cell, .coming, td.open) { border: 0 }
th.in-column, .in-row th, .headlines .in-column { color: var(--sheet); font-weight: 700 }
th.in-column, table:not(.looking-ahead) .headlines .in-column { background: var(--chosen) }
.in-row th { background: var(--ink) }

.spoiled { background: color-mix(in srgb, var(--bad) 12%, transparent) }
.spoiled th { background: var(--bad); color: var(--sheet); font-weight: 700 }
.spoiled th small { display: block; color: inherit; font-size: 0.8em; font-weight: 400; line-height: inherit }

/* The last six months share the room that the others leave. */
.recent { font-size: 0.85rem }
.recent :is(th, td) { height: 2.1rem }
.recent .titles > * { height: 1.15rem }
.recent .month { width: 6.6% }
.recent :is(.total, .to-come, .sold) { width: 5.5% }

@media (max-width: 62rem) {
  table { font-size: 0.67rem }
}

/* With every month showing, a narrow screen has room for just the shape and the totals. The chosen month's cells are listed below it. */
@media (max-width: 54rem) {
  table { font-size: min(0.6rem, 2.4vw); line-height: 0.95 }
  th, td { height: 1.15rem }
  table:not(.recent) :is(.cell, .coming) span { font-size: 0 }
  table:not(.recent) :is(.month button, tfoot span), :is(.sales, .headlines) span { display: inline-block; width: auto; height: auto; padding: 0.2rem 0; vertical-align: middle; writing-mode: vertical-rl; text-orientation: sideways }
  .label { padding-right: 0.2rem; white-space: normal }
  tbody .label { white-space: nowrap }
  table:not(.recent) .month small { display: inline; margin: 0 }
  .sales td { font-size: 0.9em }
  .sold, .swatch { display: none }
  .total, .to-come { padding-inline: 0.15rem }
  .rate { padding-left: 0.15rem }
  .recent { font-size: min(0.85rem, 2.4vw) }
  .recent .month { min-width: 5.2vw }
  .recent tfoot span { padding-inline: 0.5px }
  .in-column { --column: inset 1px 0 var(--chosen), inset -1px 0 var(--chosen) }
  .in-row > * { --row: inset 0 1px var(--ink), inset 0 -1px var(--ink) }
}

/* The shading stays faint, so that the figures keep their contrast. */
@media (forced-colors: active) {
  .cell { background-color: color-mix(in srgb, var(--returns) calc(12% + var(--strength) * 0.25), transparent) }
  .cell:is(.strong, .zero), td.open { color: var(--ink) }
}
