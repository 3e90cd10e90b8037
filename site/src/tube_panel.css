.player { display: grid; grid-template-columns: 9.2rem minmax(0, 1fr); gap: 0.5rem 0.9rem; align-items: center; margin-block: 0.4rem 0.5rem }
.player input { width: 100% }
.player p { grid-column: 1 / -1; display: flex; flex-wrap: wrap; gap: 0 1rem; justify-content: space-between }
#clock { margin-inline-start: auto; color: var(--foreground); font-weight: 600; font-variant-numeric: tabular-nums }

h3 { margin: 0; font-size: 1rem }
dl { display: grid; grid-template-columns: auto minmax(0, 1fr); gap: 0.3rem 1rem; font-size: 0.9rem }
dt { color: var(--muted-foreground); font-size: inherit }
dd { display: flex; flex-wrap: wrap; gap: 0.1rem 0.8rem; margin: 0 }
.kind { display: inline-flex; gap: 0.3rem; align-items: center; overflow-wrap: anywhere }
