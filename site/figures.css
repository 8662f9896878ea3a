figure { position: relative; margin-inline: 0; min-width: 0; padding: 0.9rem 1rem; border: 1px solid var(--border); background: var(--card); break-inside: avoid }
figcaption { margin-top: 0.5rem; color: var(--muted-foreground); font: 0.98rem/1.4 var(--serif) }
figcaption strong { color: var(--foreground) }
figure [role="tablist"], figure > .row { margin-bottom: 0.75rem }
.side-by-side { display: grid; grid-template-columns: repeat(auto-fit, minmax(min(19rem, 100%), 1fr)); gap: 1.25rem }

.plot > svg { display: block; width: calc(100% - 3.25rem); height: var(--plot-height, 19rem); margin: 0.4rem 0 1.3rem 2.75rem; overflow: visible }
.short { --plot-height: 12rem }
.axis-label { color: var(--muted-foreground); font-size: 0.8rem }
.axis-label.below { text-align: center }
svg text { fill: var(--muted-foreground); font-size: 0.72rem }
.x-tick { text-anchor: middle }
.y-tick, .upright text { text-anchor: end }
.plot .grid { stroke: var(--border); stroke-opacity: 0.7 }
.plot .zero, .plot .border { fill: none; stroke: var(--input) }
.upright line { stroke: var(--rubric); stroke-dasharray: 5 3 }

/* Whatever is drawn takes its color from --ink. */
.steady { --ink: var(--primary-text) }
.real { --ink: var(--foreground) }
.reflected { --ink: light-dark(#e8a23a, #b9782a) }
.reflected .mark { r: 4.5px }
.changing { --ink: var(--rubric) }
.count-a { --ink: var(--primary-text) }
.count-b { --ink: light-dark(#c05a14, #f2a465) }
.count-c { --ink: light-dark(#1d7d5c, #6ccfa9) }
.count-d { --ink: light-dark(#8548a8, #cfa6ee) }
.count-e { --ink: light-dark(#b52f62, #f293b8) }
polyline { fill: none; stroke: var(--ink, var(--primary-text)); stroke-width: 1.75; stroke-linejoin: round; vector-effect: non-scaling-stroke }
polyline.fit.steady { stroke-dasharray: 7 4 }
polyline.shifted { stroke-width: 1.5; stroke-dasharray: 1.5 3 }
polyline.band { fill: var(--ink); fill-opacity: 0.11; stroke: none }
.dot line { stroke: var(--ink, var(--foreground)) }
.dot .mark { fill: var(--ink, var(--foreground)) }
.dot svg { overflow: visible }
.dot .halo { fill: transparent }
.dot.excluded { --ink: var(--muted-foreground) }
.dot.excluded .mark { fill: var(--card); stroke: var(--ink); stroke-width: 1.5 }
.dot.chosen .halo, .pickable:hover .halo { stroke: var(--rubric); stroke-width: 1.5 }
.pickable { cursor: pointer }

.key { display: flex; flex-wrap: wrap; gap: 0 1rem; float: right; font-size: 0.8rem }
.key span::before { content: ""; display: inline-block; width: 1.1rem; margin-right: 0.35rem; border-top: 2px solid var(--ink); vertical-align: middle }
.key .steady::before { border-top-style: dashed }
.key .shifted::before { border-top-style: dotted }
.key.dots span::before { width: 0.5rem; border-top-width: 0.5rem; border-radius: 50% }
.key .shape::before { width: 0.5rem; height: 0.5rem; border: 0; background: var(--foreground) }
.key .shape-primary::before { border-radius: 50% }
.key .shape-secondary::before { rotate: 45deg }
.slider { display: flex; flex: 1 1 18rem; align-items: center; gap: 1rem; white-space: nowrap }
.slider input { flex: 1 }
.picked output { width: 9rem; text-align: center }
.picked { display: flex; flex-wrap: wrap; align-items: center; justify-content: space-between; gap: 0.5rem; margin-top: 0.5rem; padding: 0.5rem 0.75rem; background: var(--muted) }

@media (max-width: 36rem) {
  .key { float: none }
}
