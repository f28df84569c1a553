.drawing { display: block; width: 100%; height: auto; stroke-linejoin: round }

/* The frame is a thick stroke on the outline, whose inner half the opening then covers. */
.frame-edge { fill: none; stroke: var(--ink); stroke-width: 30; stroke-linejoin: miter }
.frame { fill: none; stroke: var(--timber); stroke-width: 27; stroke-linejoin: miter }
.opening { fill: var(--glass); stroke: var(--ink); stroke-width: 2 }
.thumbnail { display: block; flex: none; width: var(--thumbnail-size, 4rem) }
.thumbnail .frame-edge { stroke-width: 54 }
.thumbnail .frame { stroke-width: 44 }
.thumbnail .opening { stroke-width: 6 }
.if-square { fill: none; stroke: var(--primary-text); stroke-width: 1.5; stroke-dasharray: 7 4 }

.reading { color: var(--ink); cursor: pointer }
.line { stroke: currentColor; stroke-width: 1 }
.heads { fill: currentColor }
.dimension { opacity: .45 }
.blank .line { stroke-dasharray: 3 5 }
.blank:not(.active) { color: var(--muted-foreground) }
.active { color: var(--primary-text) }
.doubted { color: var(--warning) }
.circled { color: var(--pencil) }
:is(.active, .doubted, .circled, .reading:hover) .dimension { opacity: 1 }
:is(.active, .doubted, .circled) .line { stroke-width: 2 }

.target { fill: transparent }
.reading:hover .target { fill: var(--selected) }
.badge-ring { fill: var(--card); stroke: currentColor; stroke-width: 1.3 }
.badge-letter { fill: currentColor; font: 700 13px var(--font-sans); text-anchor: middle }
.active .badge-ring { fill: currentColor }
.active .badge-letter { fill: var(--card) }
.length { fill: currentColor; font: 600 18px var(--font-figures); text-anchor: middle }

.hand { fill: var(--warning-soft); stroke: var(--warning); stroke-width: 1.5; stroke-linecap: round }
.crease { fill: none }
.cuff { fill: var(--warning) }

.pencil { fill: none; stroke: var(--pencil); stroke-width: 2.5; stroke-linecap: round }

@media (prefers-reduced-motion: no-preference) {
  .pencil { stroke-dasharray: 1; animation: draw-ring .4s ease-out }
}

@keyframes draw-ring { from { stroke-dashoffset: 1 } }
