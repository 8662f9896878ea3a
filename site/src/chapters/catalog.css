.eclipses { display: grid; grid-template-columns: repeat(3, minmax(0, 1fr)); text-align: center }
.eclipses :global(.clock) { display: block }
svg { width: 100% }
.bright { fill: #f0b840 }
.dim { fill: #9c4a32 }
path { fill: none; stroke: var(--foreground); stroke-width: 1.2 }
