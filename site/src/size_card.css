.size-card { --gap: .75rem; border: 1.5px solid var(--ink) }
.size-card > * { margin: 0 }
h2 { font-family: var(--font-sans) }
.size { font-size: clamp(2rem, 8vw, 3rem); line-height: 1 }
.size small { color: var(--muted-foreground); font-size: 1rem }

.working { display: grid; gap: .2rem 1rem; grid-template-columns: auto auto; justify-content: start }
.working :is(dt, dd) { margin: 0 }
.working dt { color: var(--muted-foreground); font-weight: 400 }
.working dd { text-align: end }

.approval { display: flex; flex-flow: row wrap; gap: .75rem; align-items: end }
.approval :global(.millimetres) { width: 7.5rem }
.approval button { align-self: end }
