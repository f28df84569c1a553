.card { border: 1.5px solid var(--pencil) }
h2, .out :global(.letter) { color: var(--pencil) }
.out { display: flex; gap: .75rem; align-items: start }
.out .stack { --gap: .4rem; flex: 1 }
.out button { flex: none }
