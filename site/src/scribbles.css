path { fill: none; stroke-linecap: round; stroke-linejoin: round; stroke-dasharray: 1 2 }
.edge { stroke: white; stroke-width: 9 }
.line { stroke: #e0106a; stroke-width: 5 }
.scribbled-route .edge { stroke: #241a2e90 }
.scribbled-route .line { stroke: #fff75e }

circle { fill: #e0106a; stroke: white; stroke-width: 2 }
text { font: 800 17px var(--font-sans); text-anchor: middle; fill: white }

@media (prefers-reduced-motion: no-preference) {
  path { animation: scribble 1.2s ease-out }
}

@keyframes scribble {
  from { stroke-dashoffset: 1 }
}
