section { display: grid; grid-template-columns: minmax(0, 1fr); gap: 0.5rem; max-width: 44rem; padding: 1rem 1.1rem }
h3 { margin: 0; font-size: 1.1rem }
p { margin: 0; color: var(--soft-ink); font-size: 0.85rem }

.hindsight :global(:is(tr, th)) { --row-background: var(--sheet); background: var(--sheet) }
.hindsight :global(tbody tr:last-child > *) { font-weight: 700 }

/* Four short columns fit a phone, if their words can wrap. */
@media (max-width: 40rem) {
  section { padding-inline: 0.7rem }
  .hindsight :global(:is(th, td)) { padding-inline: 0.3rem; font-size: 0.8rem }
  .hindsight :global(table *) { white-space: normal }
}
