h2 { display: flex; flex-flow: row wrap; gap: 0 1rem; align-items: baseline; justify-content: space-between; break-after: avoid }
h2 small { font: 600 1rem var(--font-sans) }
.warning { display: block }
.figures { font-size: 1.1rem }

/* Each group has a table of its own, and these line their columns up. */
.group :global(table) { table-layout: fixed }
.group :global(th:last-child) { width: 9.25rem }
.group :global(td) { min-width: 0; overflow-wrap: anywhere }

.on-paper { display: none }

@media print {
  .on-paper { display: inline; margin-inline-end: .75rem; white-space: pre }
  .group :global(th:last-child) { width: 22rem }
}
