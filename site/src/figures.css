svg { display: block; width: 100%; height: auto; stroke-linejoin: round }
text { fill: currentColor; font: 600 17px var(--font-sans); text-anchor: middle }

.outline { stroke: var(--ink); stroke-width: 1.6 }
.thin { fill: none; stroke: var(--ink); stroke-width: .9 }
.dashed { stroke-dasharray: 4 4 }
.timber-fill { fill: var(--timber) }
.glass { fill: var(--glass) }
.risky { fill: var(--warning-soft) }
.paper { fill: var(--card) }

/* What's printed on the yellow tape stays dark in dark mode too. */
.tape { fill: var(--tape); stroke: var(--ink); stroke-width: 1 }
.graduations { stroke: #22303f; stroke-width: 5; stroke-dasharray: .8 4.2 }
.mark { stroke: #22303f; stroke-width: 1.3 }
.numeral { fill: #22303f; font-size: 21px }
.case { fill: var(--ink) }

.arrow { fill: none; stroke: currentColor; stroke-width: 1.6 }
.right { color: var(--primary-text) }
.wrong { color: var(--pencil) }
.callout { font: italic 18px var(--font-heading) }
.initial { font-size: 14px; font-weight: 700 }
