.rotor { display: block; width: 100%; max-width: 25rem; margin-inline: auto; --group: var(--polygon) }
.pair { --group: var(--pair) }

/* The pointer may be resting on a group when the page is printed. */
@media screen {
  g, polygon { transition: opacity 0.15s }
  .faded { opacity: 0.25 }
}

.rim { fill: light-dark(#eeebe3, #272b2a); stroke: light-dark(#cfcabd, #424846); stroke-width: 2 }
.body { fill: light-dark(#dcdfdd, #363c3b); stroke: light-dark(#b4bab7, #515957); stroke-width: 1.5 }
.hub { fill: light-dark(#f6f7f6, #59615f); stroke: light-dark(#9aa19e, #7c8583); stroke-width: 2 }
.axis { fill: light-dark(#505856, #cdd4d2) }
polygon { fill: var(--group); fill-opacity: 0.08; stroke: var(--group); stroke-linejoin: round }

.vacant { fill: light-dark(#c1c6c3, #1b1e1d); stroke: light-dark(#aab0ad, #4a514f) }
.tube { fill: var(--group); stroke: var(--panel); stroke-width: 1.5 }
.tube.dummy { fill: light-dark(#e0eeff, #17304f); stroke: var(--water); stroke-width: 2; stroke-dasharray: 4 2.5 }

text { text-anchor: middle; dominant-baseline: central }
.hole-number { fill: var(--muted-foreground) }
.tube-label { fill: var(--panel); font-weight: 700 }
.tube-label.dummy { fill: var(--water) }
