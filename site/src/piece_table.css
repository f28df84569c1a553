h2 { display: flex; flex-flow: row wrap; gap: 0 1rem; align-items: baseline; justify-content: space-between; break-after: avoid }
h2 small { font: 600 1rem var(--font-sans) }
.warning { display: block }
.figures { font-size: 1.1rem }

/* Each group has a table of its own, and these line their columns up. */
.group :global(table) { table-layout: fixed }
.group :global(th:last-child) { width: 9.25rem }
.group :global(td) { min-width: 0; overflow-wrap: anywhere }

/* A phone has no room for three columns, so the two names share one and the size keeps its own. */
@media screen and (max-width: 30rem) {
  .group :global(:is(table, thead, tbody)) { display: block; min-width: 0 }
  .group :global(tr) { display: grid; grid-template-columns: minmax(0, 1fr) auto }
  .group :global(:is(th, td)) { height: auto }
  .group :global(tr > :nth-child(1)) { padding: .4rem 0 0; border-bottom: 0 }
  .group :global(tr > :nth-child(2)) { padding: 0 0 .4rem }
  .group :global(tr > :nth-child(3)) { grid-area: 1 / 2 / span 2; width: auto; align-content: center }
}

.on-paper { display: none }

@media print {
  .on-paper { display: inline; margin-inline-end: .75rem; white-space: pre }
  .group :global(th:last-child) { width: 22rem }
}
