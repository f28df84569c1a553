.reading-list { margin: 0; padding: 0; list-style: none }
.reading-list > li { display: flex; gap: .75rem; align-items: center; margin: 0; padding-block: .35rem }
.reading-list > li + li { border-top: 1px solid var(--border) }
.reading-list .figures { margin-inline-start: auto }
.reading-list .circled { color: var(--pencil) }
