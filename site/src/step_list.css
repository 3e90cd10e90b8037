.row-link { display: flex; gap: 0.55rem; align-items: center; font-weight: 600; text-align: start }
.step-number { display: grid; flex: none; place-items: center; width: 1.6rem; height: 1.6rem; border: 1px solid var(--pair); border-radius: 50%; color: var(--pair); font-size: 0.85rem }
[aria-current] .step-number { background: var(--pair); color: var(--panel); print-color-adjust: exact }
.step-name { white-space: normal; overflow-wrap: anywhere }
.step-name.muted { font-weight: 400 }
.step-liquid { white-space: normal }
.step-speed, .step-time { font-weight: 600; font-variant-numeric: tabular-nums }
.mistakes, .held { display: block; color: var(--problem); font-weight: 600; white-space: normal }
.mistakes { margin-inline-start: 2.15rem }
.buttons { position: relative; display: flex; justify-content: end }

.below, .add { display: flex; flex-wrap: wrap; gap: 0.4rem 0.8rem; align-items: center; justify-content: space-between }
