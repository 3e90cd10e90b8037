.name { display: flex; gap: 0.5rem; align-items: center }
.name input { width: 100%; min-width: 8.5rem; font-weight: 600 }
.amount { display: grid; width: 4.6rem; white-space: normal }
.amount input { width: 100%; min-width: 0 }

.outcome { --tone: var(--muted-foreground); display: inline-flex; gap: 0.35rem; align-items: center; padding: 0.15rem 0.6rem; border: 1px dashed var(--tone); border-radius: 1rem; color: var(--tone); font-weight: 600; white-space: nowrap }
.outcome.down { --tone: var(--polygon) }
.outcome.up { --tone: var(--pair) }
.outcome.cleared { border-color: transparent; background: color-mix(in srgb, var(--tone) 13%, transparent) }
.time, .smallest { font-variant-numeric: tabular-nums; white-space: nowrap }

.add { display: flex; flex-wrap: wrap; gap: 0.25rem 0.4rem; align-items: center }

@media (min-width: 48.01rem) {
  .panel :global(:is(td, th):not(:first-child)) { padding-inline: 0.25rem }
  .panel :global(th) { white-space: normal }
}

@media print {
  .panel :global(tr > :last-child), .add { display: none }
  .panel :global(:is(td, th)) { padding-inline: 0.2rem; font-size: 0.85rem }
}
