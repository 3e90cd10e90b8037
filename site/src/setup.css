.setup { display: grid; grid-template-columns: repeat(auto-fit, minmax(19rem, 1fr)); gap: 1.25rem 2rem; align-items: start }

section { display: grid; grid-template-columns: 1fr 1fr; gap: 0.6rem 0.75rem; align-items: start; padding-top: 0.7rem; border-top: 2px solid var(--foreground) }
h2, .hint, .whole-row { grid-column: 1 / -1 }
.choice { gap: 0.2rem; font-size: 0.85rem; font-weight: 500 }
.choice :is(input, select), select.whole-row { background-color: var(--panel); font-size: 1rem; font-weight: 400 }

.glance { display: none }

@media (min-width: 46.01rem) and (max-width: 64rem) {
  .setup { grid-template-columns: 1fr 1fr }
}

/* The bar sticks to the foot of the screen, and ends its travel hidden under the readout. */
@media screen and (max-width: 46rem) {
  .setup { display: flex; flex-direction: column; align-items: stretch }
  .glance { display: block; position: sticky; bottom: 0.5rem; margin-bottom: -5rem; padding: 0.7rem; border-radius: 0.9rem; background: var(--display); color: var(--display-digits); font-size: 1.15rem; font-weight: 600; text-align: center }
  section:last-of-type { margin-bottom: 1rem }
}
