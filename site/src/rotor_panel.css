/* The first column always has room for three digits, beside two buttons that are sized for touch. */
.counts { container-type: inline-size; display: grid; grid-template-columns: minmax(8.75rem, 1.3fr) minmax(0, 1fr); gap: 0.5rem 0.75rem; align-items: start }
.pairs { grid-area: 1 / 3; display: flex; gap: 0.4rem; align-items: center; margin-top: 1.85rem; font-size: 0.85rem; white-space: nowrap }
.summary { font-weight: 600 }
.plan { display: grid; gap: 0.7rem }
.panel :global([role="tablist"]) { overflow-x: auto }

.groups { padding: 0; list-style: none; font-size: 0.9rem }
li { --group: var(--polygon); margin: 0; padding: 0.1rem 0.6rem; border-inline-start: 3px solid var(--group) }
li.pair { --group: var(--pair) }
li:hover { background: var(--muted) }
strong { color: var(--group) }

.printed-run { display: none }
h3 { margin: 0; font-size: 1rem }

@container (width < 20rem) {
  .pairs { grid-area: 2 / 1; margin-top: 0 }
}

@media screen {
  .groups { max-height: 11rem; overflow-y: auto }
}

/* A grid or a box that scrolls doesn't grow by the room that's lost at the foot of a sheet. */
@media print {
  .panel, .plan { display: block }
  .panel > * + *, .groups { margin-top: 0.7rem }
  li { break-inside: avoid }
  .panel:has(.printed-run) :global(:is([role="tablist"], [role="tabpanel"])) { display: none }

  /* With its list beside its drawing, even the largest run is on the same sheet as its number. */
  .printed-run { display: block; margin-top: 1rem; break-inside: avoid }
  .printed-run .plan { display: grid; grid-template-columns: minmax(0, 22rem) minmax(18rem, 1fr); align-items: start }
}
