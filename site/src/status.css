/* It's drawn as a rubber stamp. */
.badge { padding: .2rem .55rem; border: 1.5px solid; font-size: .75rem; font-weight: 700; letter-spacing: .07em; text-transform: uppercase }

.history { margin: 0; padding: 0; list-style: none }
.history li {
  position: relative; display: flex; gap: 1rem; justify-content: space-between; margin: 0 0 0 .25rem;
  padding: .3rem 0 .3rem 1rem; border-inline-start: 1px solid var(--input);
}
.history li::before {
  content: ""; position: absolute; inset: .8rem auto auto -4px; width: 7px; height: 7px;
  border-radius: 50%; background: var(--ink);
}
time { flex: none; color: var(--muted-foreground); font-size: .85rem }

@media (max-width: 40rem) { .history li { flex-direction: column; gap: 0 } }
