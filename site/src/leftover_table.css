.after { display: flex; gap: 0.6rem; white-space: normal }
.after strong { flex: none; min-width: 1.2rem; color: var(--pair) }
.after span { min-width: 7rem; overflow-wrap: anywhere }
.share { font-variant-numeric: tabular-nums; white-space: nowrap }
.costliest { color: var(--problem); font-weight: 700 }

.losses { display: grid; grid-template-columns: auto minmax(0, 1fr); gap: 0.6rem; padding: 0.7rem 0.9rem; border: 2px solid var(--problem); border-radius: 0.6rem; background: color-mix(in srgb, var(--problem) 8%, transparent); color: var(--problem); font-weight: 600 }
.losses :global(svg) { margin-top: 0.2rem }
.losses ul { display: grid; gap: 0.25rem; padding: 0; list-style: none; overflow-wrap: anywhere }
.losses li { margin: 0 }

.leftovers :global(th) { white-space: normal }
.leftovers :global(:is(td, th):not(:first-child)) { padding-inline: 0.4rem }

/* The list of steps has the names, and the figures need the room. */
@media (max-width: 46rem), print {
  .after span { display: none }
  .leftovers :global(:is(td, th)) { font-size: 0.8rem }
  .leftovers :global(:is(td, th):not(:first-child)) { padding-inline: 0.2rem }
}

/* Paper can't scroll sideways. */
@media print {
  .leftovers :global(th) { max-width: 5.2rem; overflow-wrap: break-word; font-size: 0.7rem }
  .share { white-space: normal }
}
