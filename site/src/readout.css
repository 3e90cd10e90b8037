.readout { position: relative; --glow: var(--display-digits); --dim: #a9c7c3; display: grid; gap: 0.5rem; padding: 1.1rem 1.5rem 1.2rem; border-radius: 0.9rem; background: var(--display); color: #eef6f4 }

header { display: flex; flex-wrap: wrap; gap: 0 1.5rem; align-items: baseline; justify-content: space-between }
header p { font-weight: 600; overflow-wrap: anywhere }

dl { display: flex; flex-wrap: wrap; gap: 0.4rem 3rem; align-items: end }
dt { color: var(--dim); font-size: 0.75rem; letter-spacing: 0.08em; text-transform: uppercase }
dd { margin: 0; color: var(--glow); font-size: clamp(1.9rem, 3.6vw, 3.1rem); font-weight: 600; font-variant-numeric: tabular-nums; line-height: 1.1; letter-spacing: -0.02em }
.minor { margin-inline-start: auto }
.minor dd { color: inherit; font-size: clamp(1.2rem, 2.2vw, 1.9rem); font-weight: 400; line-height: 1.4 }

.track { display: flex; justify-content: space-between; height: 0.6rem; margin-top: 0.2rem; overflow: hidden; border-radius: 1rem; background: #ffffff22 }
.used { background: var(--glow); transition: width 0.3s }
.barred { background: repeating-linear-gradient(-50deg, #ff8f7a 0 2px, transparent 2px 6px) }
.ends { display: flex; justify-content: space-between; margin-top: 0.15rem; color: var(--dim); font-size: 0.75rem }

.note { color: #cfe3e0; font-size: 0.9rem; line-height: 1.4 }
.note + .note { margin-top: -0.3rem }
.note strong { color: #ffab9b }

@media (max-width: 46rem) {
  .readout { padding: 1rem }
  dl { column-gap: 1.5rem }
  .minor { margin-inline-start: 0 }
}

/* Printers leave out backgrounds, which would leave pale text on white paper. */
@media print {
  .readout { --glow: black; --dim: black; border: 2px solid black; background: none }
  .readout, .note, .note strong { color: black }
  .gauge { display: none }
}
