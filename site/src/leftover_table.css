.after { display: flex; gap: 0.6rem; white-space: normal }
.after strong { flex: none; min-width: 1.2rem; color: var(--pair) }
.after span { min-width: 7rem; overflow-wrap: anywhere }
.share { font-variant-numeric: tabular-nums; white-space: nowrap }

.leftovers :global(th) { white-space: normal }
.leftovers :global(:is(td, th):not(:first-child)) { padding-inline: 0.4rem }

/* The list of steps has the names, and the figures need the room. */
@media (max-width: 46rem), print {
  .after span { display: none }
  .leftovers :global(:is(td, th)) { font-size: 0.8rem }
  .leftovers :global(:is(td, th):not(:first-child)) { padding-inline: 0.2rem }
}

/* Paper can't scroll sideways. */
@media print {
  .leftovers :global(table) { width: 100%; table-layout: fixed }
  .leftovers :global(th) { overflow-wrap: anywhere }
}
