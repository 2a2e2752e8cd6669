.shadow { fill: #3a1c1030 }
.coat { fill: #96592b }
.far-side .coat { fill: #74411e }
.eye { fill: var(--ink) }
.rope, .tail, .halter, .fringe, .tick { fill: none; stroke-linecap: round }
.rope { stroke: #4d2c18; stroke-width: 1.5 }
.tail { stroke: #74411e; stroke-width: 3.5 }
.halter { stroke: currentColor; stroke-width: 3 }
.blanket, .awning { fill: currentColor }
.fringe { stroke: var(--gold); stroke-width: 4; stroke-dasharray: 0 6.5 }

.letter { font: 700 37px var(--font-letters); text-anchor: middle; fill: var(--ink) }
.salt { fill: var(--salt); stroke: currentColor; stroke-width: 3; stroke-linejoin: round }
.slab.right .salt { fill: var(--gold) }
.seal { fill: currentColor }
.tick { stroke: white; stroke-width: 2.2; stroke-linejoin: round }

.shade { fill: #38231f }
.awning.pale { fill: var(--salt) }
.sign { font: 700 12px var(--font-sans); letter-spacing: 4px; text-anchor: middle; fill: white }
.wanted rect { fill: #ffffff12; stroke: #ffffff55; stroke-width: 1.5; stroke-dasharray: 4 4 }
.wanted .letter { font-size: 33px; fill: var(--salt) }
.wanted.right rect { fill: var(--gold); stroke: none }
.wanted.right .letter { fill: var(--ink) }
