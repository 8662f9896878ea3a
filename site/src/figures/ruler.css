.ruler { display: block; width: 100%; height: 7rem; margin-bottom: 1.75rem; overflow: visible }
line { stroke: var(--input) }
.ruler .letters { fill: var(--foreground); font: 600 1rem var(--serif); text-anchor: middle }
