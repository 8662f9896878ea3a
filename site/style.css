@import "stet/look";
@import "./figures.css";

@palette { color: #1f4e8c; gray: warm }

:root {
  --background: light-dark(#fbf8f0, #171a21);
  --card: light-dark(#fffefa, #1c2029);
  --border: light-dark(#e2dbc9, #343a47);
  --rubric: light-dark(#a8371c, #f29b7c);
  --serif: "Iowan Old Style", Charter, "Palatino Linotype", Palatino, Georgia, "Liberation Serif", serif;
  --font-heading: var(--serif);
  --radius: 4px;
}

/* The page of a manual. */
main { width: min(100%, 66rem); margin-inline: auto; padding: 2.25rem clamp(1rem, 2.5vw, 3.5rem) 4rem; min-width: 0 }
main > * + * { margin-top: 1.25rem }
main > p, .lede, .exercise { font: 1.125rem/1.5 var(--serif); max-width: 46rem }
main > h2 { margin-top: 2.75rem; padding-top: 0.6rem; border-top: 1px solid var(--foreground) }
main > h2 + * { margin-top: 0.6rem }
main > footer { margin-top: 3rem; text-align: end; font: italic 1.2rem var(--serif) }
h1 { font-size: clamp(1.9rem, 4vw, 2.6rem); font-weight: 500; line-height: 1.1; letter-spacing: -0.01em }
h2 { font: 500 1.5rem var(--serif) }
h3 { font: 600 1.2rem var(--serif) }
.eyebrow { margin-bottom: 0.5rem; color: var(--rubric); font-size: 0.75rem; font-weight: 600; letter-spacing: 0.09em; text-transform: uppercase }
.lede { margin-top: 0.75rem; color: var(--foreground); font-size: 1.2rem }
.exercise { padding-left: 1rem; border-left: 2px solid var(--rubric) }
.exercise strong { color: var(--rubric) }

/* Results are in blue ink, as if they'd been filled in by hand. */
.numeral {
  display: inline; min-height: 0; height: auto; padding: 0; border: 0; border-radius: 2px; box-shadow: none;
  background: none; color: var(--primary-text); font: inherit; font-variant-numeric: lining-nums tabular-nums;
  text-decoration: underline dotted 1px; text-underline-offset: 0.22em; white-space: nowrap; cursor: pointer; user-select: text;
  vertical-align: baseline;
}
.numeral:hover { background: var(--selected); text-decoration-style: solid }
.guard { color: var(--muted-foreground); font-size: 0.85em }
.value, .margin, .clock { white-space: nowrap }
.may-break { white-space: normal }
.clock { font: 600 0.68rem var(--font-sans); letter-spacing: 0.02em }
.clock-jd { color: var(--success) }
.clock-hjd { color: var(--warning) }
.clock-bjd { color: light-dark(#76429c, #cfa6ee) }

.balance { display: grid; grid-template-columns: repeat(auto-fit, minmax(13rem, 1fr)); gap: 0.75rem 1.5rem; padding-block: 0.8rem; border-block: 1px solid var(--border) }
.balance dt, .balance dd { color: var(--muted-foreground); font-size: 0.85rem }
.balance dt + dd { color: var(--foreground); font: 1.7rem/1.35 var(--serif) }

.headline { font: 1.5rem/1.3 var(--serif) }
.caution { padding: 0.6rem 0.9rem; border-left: 3px solid var(--warning-mark); background: var(--warning-soft); font: inherit; max-width: none }
.rivals { display: grid; grid-template-columns: repeat(auto-fit, minmax(min(17rem, 100%), 1fr)); gap: 1rem }
.rival { --plot-height: 7rem; border-top: 3px solid var(--ink) }
.letter { color: var(--ink) }
.facts { display: grid; grid-template-columns: auto 1fr; align-items: baseline; gap: 0.4rem 1.25rem }
.facts > *, .side-by-side > * { margin: 0 }
.facts dt { font-size: 0.85rem }
.facts dd { font: 1.05rem var(--serif) }
.pair { display: grid; grid-template-columns: repeat(2, minmax(0, 1fr)); align-items: end; gap: 1rem }
.controls { display: grid; grid-template-columns: repeat(auto-fit, minmax(min(var(--control-width, 17rem), 100%), 1fr)); align-items: end; gap: 0.75rem 1rem }
.outlook { --control-width: 9rem }
::placeholder { color: var(--input); font-style: italic }
main form { max-width: none }

/* Tables. */
.spread { display: flex; align-items: center; justify-content: space-between; gap: 0.5rem }
.dated { display: inline-flex; align-items: baseline; gap: 0.5rem }
.dated small { max-width: 9rem; overflow: hidden; color: var(--muted-foreground); text-overflow: ellipsis }
.offers { gap: 0.4rem; margin-top: 0.5rem }
.offers button { max-width: 100%; height: auto; padding-block: 0.25rem; white-space: normal }
td .offers { max-width: 12rem; margin-bottom: 0.4rem }
.struck { text-decoration: line-through }
tr:has(.struck) { --row-background: var(--secondary) }
select.clock, select.kind { width: 6.4rem; min-height: 1.75rem; height: 1.75rem; padding-block: 0 }
select.kind { font-size: 0.75rem }
