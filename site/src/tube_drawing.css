.tubes { width: 100%; max-width: 25rem; justify-self: center; overflow: visible }
text { dominant-baseline: central; fill: var(--foreground) }
.title { font-size: 15px; font-weight: 700; text-anchor: middle }
.setting { font-size: 13px; text-anchor: middle; fill: var(--muted-foreground) }
.mark { font-size: 12px; fill: var(--muted-foreground) }
.left { text-anchor: end }

.axis { stroke: var(--muted-foreground); stroke-dasharray: 12 4 2 4 }
.tick { stroke: var(--muted-foreground) }
.arm { stroke: light-dark(#c1c6c3, #4a514f); stroke-width: 4 }
.pivot { fill: light-dark(#505856, #cdd4d2) }
.cap { fill: light-dark(#b4bab7, #59615f) }
#own-tube .cap { fill: var(--pair) }
.glass { fill: none; stroke: light-dark(#8a9390, #8d9794); stroke-width: 2.5; stroke-linejoin: round }
.liquid { fill: light-dark(#e4f2f0, #1d3533) }
.surface { stroke: light-dark(#8cc3bd, #3d7771); stroke-width: 1.5 }
.dots circle { fill: var(--grain); stroke: var(--panel); stroke-width: 0.5 }
