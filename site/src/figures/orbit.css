svg { display: block; width: 100%; height: 16.2rem }
svg text { font-size: 9px; text-anchor: middle }
.front { stroke: var(--border); stroke-width: 0.6 }
.track { fill: none; stroke: var(--input) }
.level { stroke: var(--rubric); stroke-dasharray: 2 2 }
.extra { stroke: var(--rubric); stroke-width: 2.5 }
.sun { fill: #f0b840 }
.earth { fill: var(--primary-text) }
