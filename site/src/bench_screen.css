.count { color: var(--muted-foreground); font-family: var(--font-figures) }
.pane-name { display: flex; gap: .75rem; align-items: center; padding-block: .25rem }
.pane-name > div { display: grid; overflow-wrap: anywhere }
.pane-name a { font: 700 1.1rem/1.3 var(--font-heading) }
.glass { display: grid }
.figures { font-size: 1.1rem }
.samples { justify-content: center; margin-top: 2rem }

@media print { .samples { display: none } }
