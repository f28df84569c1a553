@import "stet/look";

/* A workshop manual: blue-black ink on paper, with red pencil for the glazier's circles. */
@palette { color: #1f4e79; gray: warm }

:root {
  --radius: 4px;
  --font-size: 15px;
  --font-heading: "Iowan Old Style", Charter, Georgia, "Liberation Serif", serif;
  --font-figures: ui-monospace, "SF Mono", Menlo, Consolas, "Liberation Mono", monospace;
  --background: light-dark(#faf7ef, #161412);
  --secondary: light-dark(#efe9da, #33302b);
  --ink: light-dark(#22303f, #d5dee8);
  --pencil: light-dark(#c2281d, #ff8a7d);
  --timber: light-dark(#eadcbf, #4a4131);
  --glass: light-dark(#f0f7f9, #1b2a36);
  --tape: light-dark(#f6cf45, #d9b533);
}

h1 { font-size: clamp(1.6rem, 1.2rem + 1.6vw, 2.3rem); line-height: 1.15; overflow-wrap: anywhere }
h2 { font: 700 1.35rem/1.25 var(--font-heading) }
.brand { flex: none; font-family: var(--font-heading); font-size: 1.2rem }

/* A long name gives way, so that the bar never makes a phone scroll sideways. */
.row:has(> .account-link) { flex: 0 1 auto; flex-wrap: nowrap; min-width: 0 }
.account-link { max-width: 10rem; overflow: hidden; text-overflow: ellipsis; white-space: nowrap }

.eyebrow { color: var(--primary-text); font-size: .75rem; font-weight: 600; letter-spacing: .09em; text-transform: uppercase }
.lede { font-family: var(--font-heading); font-size: 1.15rem; line-height: 1.45 }
.figures { font-family: var(--font-figures); font-weight: 600; white-space: nowrap }
.letter {
  display: inline-grid; flex: none; place-items: center; width: 1.5rem; height: 1.5rem;
  border: 1.3px solid; border-radius: 50%; font-size: .8rem; font-weight: 700;
}

/* Two facing pages: the words on one, and the drawing on the other. */
.spread { display: grid; gap: 2rem 3rem; align-items: start; grid-template-columns: minmax(0, 1fr) }
.spread > * { --gap: 1.25rem; overflow-wrap: anywhere }
.spread form { max-width: none }

@media (min-width: 56rem) {
  .spread { grid-template-columns: minmax(0, 1.1fr) minmax(0, 1fr); grid-template-rows: auto 1fr; row-gap: 0 }
  .spread > .plate { position: sticky; top: 5rem; grid-area: 1 / 2 / span 2 }
  .spread > :nth-child(3) { margin-top: 1.25rem }
}

/* One headed part of a page, under a rule. */
.stack.part { --gap: .6rem; padding-top: 1rem; border-top: 1.5px solid var(--ink) }
blockquote { margin: 0; padding: 0 0 0 .75rem; border-inline-start: 2px solid var(--input); color: inherit; font: italic 1.1rem/1.4 var(--font-heading); white-space: pre-line }

dialog form > p { margin-block: 0 }

.millimetres > :first-child { display: flex; gap: .4rem; align-items: center }
.millimetres input { min-width: 0; font: 600 1.25rem var(--font-figures) }

/* A reading that has been sent back. */
form.remeasure { display: grid; gap: 1rem; align-items: start; grid-template-columns: minmax(0, 1fr) minmax(0, 2.4fr); border: 1.5px solid var(--pencil) }
.remeasure .stack { --gap: .6rem }
.remeasure h2 { color: var(--pencil) }

/* A numbered figure. */
.plate { margin: 0; border: 1.5px solid var(--ink); background: var(--card); break-inside: avoid }
.plate figcaption { padding: .55rem .8rem; border-top: 1px solid var(--ink); font: italic 1rem/1.35 var(--font-heading) }
.plate figcaption b { font-style: normal }

@media print { .shell:has(.to-the-table) > header { display: none } }

.sign-in { width: 100%; max-width: 24rem; margin-inline: auto }
.sign-in-dialog[open] { display: grid; gap: .5rem; width: 26rem }
.sign-in-dialog .sign-in { padding: 0; border: 0; background: none; box-shadow: none }
.signed-out { visibility: hidden }
.sign-in-again { width: 26rem; border: 0; background: none; box-shadow: none }
.sign-in-again[open] { display: grid; gap: 1rem }
.sign-in-again > .row { order: -1 }
.sign-in-again::backdrop { background: var(--background) }
fieldset[name=code] { display: contents }
