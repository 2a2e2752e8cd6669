.zenith { stop-color: var(--zenith) }
.horizon { stop-color: var(--horizon) }
.crest { stop-color: var(--crest) }
.hollow { stop-color: var(--hollow) }

.stars { fill: white; opacity: var(--starlight) }
.sun { fill: #fff7dc; translate: var(--sun) }

.ridge { fill: url(#dune) }
.ridge.far { fill: var(--distance) }
.ridge.middle { fill: color-mix(in srgb, var(--distance), var(--hollow)) }
.ripple { fill: none; stroke: #5a2d1420; stroke-width: 2; stroke-linecap: round }

.trunk { fill: none; stroke: #573726; stroke-width: 6; stroke-linecap: round }
.frond { fill: #2a5a48 }
