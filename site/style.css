@import "stet/look";

@palette { color: #0f6b66; gray: warm }

:root {
  --font-size: 15px;
  --font-heading: "Iowan Old Style", "Palatino Linotype", Charter, Georgia, "Liberation Serif", serif;
  --paper: light-dark(#f5f1e8, #141615);
  --panel: light-dark(#fffdf9, #1e2120);
  --pair: light-dark(#0f6b66, #58c4ba);
  --polygon: light-dark(#9a4e12, #f0a860);
  --water: light-dark(#2563b8, #8dbdff);
  --problem: light-dark(#b3261e, #ff9d94);
}

html, body { background: var(--paper) }
h2, p, dl, ul { margin: 0 }

main { max-width: 88rem; margin-inline: auto; padding: 1.25rem 1.5rem 2.5rem }
main > header { display: flex; flex-wrap: wrap; gap: 0.75rem 2rem; align-items: center; justify-content: space-between; margin-bottom: 1.1rem }

h1 { font-size: 2rem; line-height: 1.15 }
h2 { font-family: var(--font-heading); font-size: 1.35rem; letter-spacing: 0 }
hgroup p, .hint { color: var(--muted-foreground) }
.hint { font-size: 0.82rem; line-height: 1.4 }
.problem { color: var(--problem); line-height: 1.3 }
.problem:empty { display: none }

/* The entries run down the side, so that the answers stay in view as they change. */
.workspace { display: grid; grid-template-columns: 21.5rem minmax(0, 1fr) minmax(0, 1fr); grid-template-rows: auto auto 1fr; gap: 1rem; align-items: start }
.workspace > * { grid-column: 2 / -1 }
.workspace > .setup { grid-column: 1; grid-row: 1 / 4; margin-inline-end: 0.5rem }

.panel { display: grid; gap: 0.7rem; align-content: start; align-self: stretch; min-width: 0; padding: 1rem 1.25rem 1.2rem; border: 1px solid var(--border); border-radius: 0.9rem; background: var(--panel) }
.panel > * { min-width: 0 }

@media (min-width: 46.01rem) {
  .workspace > .half { grid-column: span 1 }
}

@media (max-width: 75rem) {
  .workspace { grid-template-columns: minmax(0, 1fr) minmax(0, 1fr); grid-template-rows: none }
  .workspace > *, .workspace > .setup { grid-column: 1 / -1; grid-row: auto; margin: 0 }
}

@media (max-width: 46rem) {
  main { padding: 1rem 0.75rem 2rem }
  h1 { font-size: 1.6rem }
}
