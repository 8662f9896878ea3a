.manual { --cloth: #141f36; display: grid; grid-template-columns: 16rem minmax(0, 1fr); min-height: 100dvh }
.spine { position: sticky; top: 0; display: flex; flex-direction: column; gap: 1.25rem; height: 100dvh; overflow-y: auto; padding: 2rem 1.25rem 1rem; background: var(--cloth); color: #f1ecdf }
.masthead { font: 1.5rem/1.15 var(--serif) }
.masthead svg { display: block; width: 3.25rem; margin-bottom: 0.6rem; fill: #f3c56b }
.masthead circle + circle { fill: var(--cloth); stroke: #f3c56b }
.picker { display: grid; gap: 0.4rem }
.picker > * { min-width: 0; background-color: #ffffff12 }
nav { display: grid; margin-inline: -1.25rem }
nav :global(a) { display: flex; gap: 0.7rem; padding: 0.5rem 1.25rem; color: inherit; font: 1.08rem var(--serif); text-decoration: none; white-space: nowrap }
nav :global(a:hover) { background: #ffffff0e }
nav :global(a[aria-current]) { background: #ffffff1a; box-shadow: inset 3px 0 #f3c56b }
nav span { width: 0.8rem; color: #f3c56b }
.hint { margin-top: auto; color: #b9c0d0; font: italic 0.98rem/1.4 var(--serif) }
.hint u { text-decoration-style: dotted; text-underline-offset: 0.22em }
.history { display: flex }

@media (max-width: 56rem) {
  .manual { display: block }
  .spine { position: static; display: grid; grid-template-columns: minmax(0, 1fr) auto; gap: 0.6rem; height: auto; padding: 0.75rem 1rem 0 }
  .masthead { display: flex; align-items: center; gap: 0.5rem; font-size: 1.1rem }
  .masthead svg { width: 2.2rem; margin: 0 }
  nav { display: flex; order: 1; grid-column: 1 / -1; overflow-x: auto; margin-inline: -1rem }
  nav :global(a) { gap: 0.2rem; padding-inline: 0.8rem }
  nav :global(a[aria-current]) { box-shadow: inset 0 -3px #f3c56b }
  .picker { order: 1; grid-column: 1 / -1; grid-template-columns: 1fr auto }
  .hint { display: none }
}

@media print {
  .manual { display: block }
  .spine, footer { display: none }
}
