.lessons { display: grid; grid-template-columns: repeat(auto-fit, minmax(9.5rem, 1fr)); gap: 0.6rem }
.lessons button { display: grid; align-content: start; justify-content: start; gap: 0.2rem; padding: 0.8rem; border: 1px solid var(--border); background: var(--card); text-align: start; white-space: normal }
.lessons button:hover, .lessons [aria-pressed="true"] { border-color: var(--rubric) }
.lessons strong { font: 600 1.1rem var(--serif) }
.lessons span { color: var(--muted-foreground); font-size: 0.85rem }
