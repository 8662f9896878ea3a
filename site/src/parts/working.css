.working { width: min(42rem, 100vw); max-width: 100vw; padding: 1.25rem clamp(1rem, 3vw, 2rem); background: var(--background) }
header { display: flex; align-items: center; justify-content: space-between }
h2 { margin-block: 0.5rem; outline: none; font-size: 1.7rem }
h2 + p, .source { font: 1.1rem/1.45 var(--serif) }
.trail { margin: 0; padding: 0; list-style: none }
.trail li { margin: 0; padding: 0.15rem 0 0.15rem 0.75rem; border-left: 2px solid var(--border) }
.trail li, .legend dd { display: flex; flex-wrap: wrap; align-items: baseline; justify-content: space-between; column-gap: 1rem }
.link { text-align: start; white-space: normal }
small { color: var(--muted-foreground) }

.derivation { display: grid; grid-template-columns: auto minmax(0, 1fr); align-items: center; gap: 0.8rem 0.6rem; flex: none; overflow-x: auto; margin-block: 1rem; padding: 1.25rem; border: 1px solid var(--border); background: var(--card); font: 1.15rem/1.6 var(--serif) }
.derivation > span { text-align: end; white-space: nowrap }
.sigma { font-size: 1.4em }
.answer { font: 1.5rem var(--serif) }
.answer strong { border-bottom: 3px double var(--rubric) }
.fraction { position: relative; display: inline-grid; margin: 0.15em; text-align: center; vertical-align: middle }
.overlined { padding-inline: 0.2em; border-top: 1px solid }

/* The radical is drawn, so that it's as tall as what's under it. */
.root { position: relative; display: inline-flex; vertical-align: middle }
.root::before { content: ""; flex: none; width: 0.7em; background: currentColor; clip-path: polygon(0 62%, 24% 54%, 50% 88%, 91% 0, 100% 0, 50% 100%, 16% 61%) }

.legend { display: grid; grid-template-columns: auto 1fr; align-items: baseline; gap: 0.35rem 1rem; margin-bottom: 1.25rem }
.legend dt { margin: 0; color: var(--foreground); font: 1.1rem var(--serif); text-align: end }
