.setup { display: grid; grid-template-columns: repeat(auto-fit, minmax(19rem, 1fr)); gap: 1.25rem 2rem; align-items: start }

section { display: grid; grid-template-columns: 1fr 1fr; gap: 0.6rem 0.75rem; align-items: start; padding-top: 0.7rem; border-top: 2px solid var(--foreground) }
h2, .hint, .whole-row { grid-column: 1 / -1 }
label.whole-row { gap: 0.2rem; font-size: 0.85rem; font-weight: 500 }
.whole-row select, select.whole-row { background-color: var(--panel); font-size: 1rem; font-weight: 400 }
