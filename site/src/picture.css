.track, .route, .gate-line, .pole { fill: none; stroke-linecap: round }
.track { stroke: currentColor; stroke-width: 24; opacity: 0.13 }
.route { stroke: currentColor; stroke-width: 3; stroke-dasharray: 9 11; opacity: 0.75 }

.gate-line { stroke: white; stroke-width: 5; stroke-dasharray: 0 13; opacity: 0.8 }
.pole { stroke: #4d2c18; stroke-width: 4 }
.banner { fill: var(--salt) }

.banner-text {
  font: 800 15px var(--font-sans);
  letter-spacing: 1px;
  text-anchor: middle;
  fill: var(--ink);
}
