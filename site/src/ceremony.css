.disc { stroke: #38231f70; stroke-width: 5 }

.beading {
  fill: none;
  stroke: #38231f70;
  stroke-width: 4;
  stroke-dasharray: 0 9.74;
  stroke-linecap: round;
}

text {
  font: 800 16px var(--font-sans);
  letter-spacing: 2px;
  text-anchor: middle;
  text-transform: uppercase;
  fill: var(--ink);
}

.count { font: 700 84px var(--font-letters); letter-spacing: 0 }
.confetti { transform-box: fill-box; transform-origin: center }

@media (prefers-reduced-motion: no-preference) {
  .medal { animation: lower 0.9s 0.9s ease-out backwards }
  .confetti { animation: fall 2.8s linear }
}

@keyframes lower {
  from { translate: 0 -520px }
}

@keyframes fall {
  to { translate: -70px 720px; rotate: 620deg }
}
