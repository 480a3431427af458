.controls {
  position: sticky; top: 0; z-index: 3; display: flex; flex-wrap: wrap; align-items: center; gap: 0.5rem 2rem;
  padding: 0.6rem 0.5rem; border-bottom: 1px solid var(--rule); background: var(--paper);
}

/* Shift+Tab mustn't stop on a month or the switch while it's under the controls. */
:root:has(#ledger :global(.triangle-sheet :focus-visible)) { scroll-padding-top: 8rem }
