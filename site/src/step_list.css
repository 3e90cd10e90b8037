.row-link { display: flex; gap: 0.55rem; align-items: center; font-weight: 600; text-align: start }
.step-number { display: grid; flex: none; place-items: center; width: 1.6rem; height: 1.6rem; border: 1px solid var(--pair); border-radius: 50%; color: var(--pair); font-size: 0.85rem }
[aria-current] .step-number { background: var(--pair); color: var(--panel); print-color-adjust: exact }
.step-name { white-space: normal; overflow-wrap: anywhere }
.step-name.muted { font-weight: 400 }
.step-liquid { white-space: normal }
.step-repeats, .step-keep, .step-speed, .step-time { white-space: nowrap }
.step-speed, .step-time { font-weight: 600; font-variant-numeric: tabular-nums }
.mistakes, .held { display: block; margin-inline-start: 2.15rem; color: var(--problem); font-weight: 600; white-space: normal }
.buttons { position: relative; display: flex; justify-content: end }
.steps :global(tr > :last-child) { width: 6rem; min-width: 6rem; max-width: none }

.below, .add { display: flex; flex-wrap: wrap; gap: 0.4rem 0.8rem; align-items: center; justify-content: space-between }

@media (min-width: 46.01rem) {
  .steps :global(:is(td, th):not(:first-child)) { padding-inline: 0.45rem }
}

/* The table's own cards take six lines a step. Here a step reads as a title and two sentences. */
@media screen and (max-width: 46rem) {
  .steps :global(thead) { display: none }
  .steps :global(:is(table, tbody)) { display: block }
  .steps :global(tr) { position: relative; display: flex; flex-wrap: wrap; gap: 0.1rem 0.3em; padding: 0.5rem 0.3rem 0.55rem 2.45rem; border-bottom: 1px solid var(--border); background: var(--row-background) }
  .steps :global(tr > *) { display: block; height: auto; padding: 0; border: 0; background: none; box-shadow: none }
  .steps :global(tr > :first-child) { width: calc(100% + 2.15rem); margin-inline-start: -2.15rem; padding-inline-end: 5.8rem }
  .steps :global(tr > :last-child) { position: absolute; inset: 0.4rem 0 auto auto }
  .steps :global(tr > :nth-child(n + 2):nth-child(-n + 4)) { order: 2; color: var(--muted-foreground); font-size: 0.9rem }
  .steps :global(tr::after) { content: ""; order: 1; width: 100% }
  .step-liquid::after, .step-repeats::after { content: " ·" }
  .step-keep::before { content: "keep " }
  .step-time::before { content: "for "; font-weight: 400 }
}

@media print {
  .steps { break-inside: auto }
  .steps :global(tr) { break-inside: avoid }
  .steps :global(tr > :last-child), .add { display: none }
}
