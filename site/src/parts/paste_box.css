textarea { min-height: 7.5rem; max-height: 16rem; font: 0.9rem/1.5 ui-monospace, Menlo, Consolas, "Liberation Mono", monospace }
.problems { margin: 0; padding: 0.6rem 0.9rem; background: var(--warning-soft); list-style: none }
