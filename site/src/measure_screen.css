.contents { display: flex; margin: 0 0 1.75rem; padding: 0; border-block: 1.5px solid var(--ink); list-style: none }
.contents li { flex: 1 1 auto; margin: 0 }
.contents li + li { border-inline-start: 1px solid var(--border) }
.contents a {
  display: flex; gap: .5rem; align-items: baseline; justify-content: center; padding: .55rem .5rem;
  color: var(--foreground); text-decoration: none;
}
.contents a:hover { background: var(--selected) }
.contents a[aria-current] { background: var(--primary); color: var(--primary-foreground) }
.contents b { font: 700 1.15rem var(--font-heading) }

.instructions { display: grid; gap: .5rem; margin: 0; padding-inline-start: 1.5rem }
.instructions li::marker { font: 700 1.05rem var(--font-heading) }
dfn { font-weight: 600 }

form.readings { max-width: none }
.reading-fields { display: grid; gap: min(1.75rem, 4vw); align-items: start; grid-template-columns: minmax(0, 4fr) minmax(0, 5fr) }
[role=status]:empty { position: absolute }

@media (max-width: 40rem) {
  .contents a:not([aria-current]) span { position: absolute; clip-path: inset(50%); width: 1px; overflow: hidden }
}
