.panes { display: grid; gap: 1rem; padding: 0; list-style: none; grid-template-columns: repeat(auto-fill, minmax(min(20rem, 100%), 1fr)) }
.panes li { display: grid; margin: 0 }
.card { --thumbnail-size: 5.5rem; display: flex; gap: 1rem; align-items: center; color: inherit; text-decoration: none }
.card:hover { border-color: var(--ink) }
.card > div { display: grid; gap: .35rem; justify-items: start; overflow-wrap: anywhere }
h2 { margin: 0 }
.needs-you { border-color: var(--pencil) }
