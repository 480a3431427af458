/* The books take the bench's whole width. They stay last on a narrow screen, so opening them moves nothing. */
#race-books { display: grid; grid-column: 1 / -1; grid-template-columns: minmax(0, 1fr); gap: 1rem; order: 3 }

header { display: flex; flex-wrap: wrap; align-items: center; gap: 0.5rem 1rem }
header b { font: 700 1.1rem/1.15 var(--font-heading) }
