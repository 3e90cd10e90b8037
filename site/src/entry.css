.entry { display: grid; gap: 0.2rem; min-width: 0 }
label { font-size: 0.85rem; font-weight: 500 }
.input { background: var(--panel) }
.input input { min-width: 0; font-variant-numeric: tabular-nums }
.input input:not(:last-child) { padding-inline-end: 0 }
.input :global(select) { width: auto; flex: none; border: 0; background-color: transparent; box-shadow: none; padding-inline: 0.25rem 1.9rem }
.unit { color: var(--muted-foreground); white-space: nowrap }

.waiting { display: grid; gap: 0.4rem; align-content: center; justify-items: center; min-height: 9rem; text-align: center }
.waiting ul { display: flex; flex-wrap: wrap; gap: 0.3rem 1.2rem; justify-content: center; padding: 0; list-style: none }
.waiting li { margin: 0 }
.waiting button { color: inherit; font-weight: 600; text-decoration: underline }
