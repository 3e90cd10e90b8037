@import "stet/look";

@palette { color: #0f6b66; gray: warm }

:root {
  --font-size: 15px;
  --font-heading: "Iowan Old Style", "Palatino Linotype", Charter, Georgia, "Liberation Serif", serif;
  --paper: light-dark(#f5f1e8, #141615);
  --panel: light-dark(#fffdf9, #1e2120);
  --pair: light-dark(#0f6b66, #58c4ba);
  --polygon: light-dark(#9a4e12, #f0a860);
  --display: linear-gradient(160deg, #123f3d, #0b2726);
  --display-digits: #ffcf6b;
  --water: light-dark(#2563b8, #8dbdff);
  --problem: light-dark(#b3261e, #ff9d94);
}

html, body { background: var(--paper) }
h2, p, dl, ul { margin: 0 }

main { max-width: 88rem; margin-inline: auto; padding: 1.25rem 1.5rem 2.5rem }
main > header { display: flex; flex-wrap: wrap; gap: 0.75rem 2rem; align-items: center; justify-content: space-between; margin-bottom: 1.1rem }

h1 { font-size: 2rem; line-height: 1.15 }
h2 { font-family: var(--font-heading); font-size: 1.35rem; letter-spacing: 0 }
hgroup p, .hint { color: var(--muted-foreground) }
.hint { font-size: 0.82rem; line-height: 1.4 }
.toolbar button { border: 1px solid var(--border); background: var(--panel) }
footer { max-width: 62rem; margin: 1.5rem auto 0; text-align: center }
.problem { color: var(--problem); line-height: 1.3 }
.problem:empty { display: none }
dialog.confirm h2 { margin-bottom: 0.4rem }

/* A kind of grain has the same color in the tubes, their key and the table. */
.grain-1 { --grain: light-dark(#d99100, #ffc53d) }
.grain-2 { --grain: light-dark(#4d9221, #8fd45a) }
.grain-3 { --grain: light-dark(#d6456f, #ff85a8) }
.grain-4 { --grain: light-dark(#4f6478, #a9bccd) }
.grain-5 { --grain: light-dark(#a3532a, #dd8f62) }
.grain-6 { --grain: light-dark(#7d4fc7, #b997f5) }
.grain-7 { --grain: light-dark(#1f78d1, #66b0ff) }
.grain-8 { --grain: light-dark(#00968b, #3fd9cb) }
.grain-9 { --grain: light-dark(#222222, #f2f2f2) }
.grain-10 { --grain: light-dark(#e33b12, #ff6a4a) }
.swatch { display: inline-block; flex: none; width: 0.7rem; height: 0.7rem; border-radius: 50%; background: var(--grain); print-color-adjust: exact }

/* The entries run down the side, so that the answers stay in view as they change. */
.workspace { display: grid; grid-template-columns: 21.5rem minmax(0, 1fr) minmax(0, 1fr); grid-template-rows: repeat(4, auto) 1fr; gap: 1rem; align-items: start }
.workspace > * { grid-column: 2 / -1 }
.workspace > .setup { grid-column: 1; grid-row: 1 / 6; margin-inline-end: 0.5rem }

.panel { --background: var(--panel); display: grid; gap: 0.7rem; align-content: start; align-self: stretch; min-width: 0; padding: 1rem 1.25rem 1.2rem; border: 1px solid var(--border); border-radius: 0.9rem; background: var(--panel) }
.panel > * { min-width: 0 }

@media (min-width: 46.01rem) {
  .workspace > .half { grid-column: span 1 }
}

/* On a tall screen the entries stay beside whichever answer is being read. */
@media screen and (min-width: 75.01rem) and (min-height: 50rem) {
  .workspace > .setup { position: sticky; top: 1rem; max-height: calc(100vh - 2rem); overflow-y: auto; margin-inline: -0.25rem 0; padding-inline: 0.25rem 0.5rem; scrollbar-width: thin }
}

@media (max-width: 75rem) {
  .workspace { grid-template-columns: minmax(0, 1fr) minmax(0, 1fr); grid-template-rows: none }
  .workspace > *, .workspace > .setup { grid-column: 1 / -1; grid-row: auto; margin: 0 }
}

@media (max-width: 46rem) {
  main { padding: 1rem 0.75rem 2rem }
  html { scroll-padding-bottom: 4.5rem }
  /* An offer of Undo stays, so it mustn't cover the bar that shows the speed. */
  .toasts { --toasts-inset: auto 0.75rem 4.5rem auto }
  h1 { font-size: 1.6rem }
  .toolbar button { padding-inline: 0.55rem; font-size: 0.87rem }
  .panel { padding-inline: 0.9rem }
}

@media print {
  .toolbar, .toast { display: none }
  .panel { break-inside: avoid }
  .workspace:has(.printed-run) > .half { grid-column: 1 / -1 }
}
