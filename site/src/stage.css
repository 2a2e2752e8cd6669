.stage { touch-action: pan-y pinch-zoom }
.handle { cursor: grab; outline: none; -webkit-tap-highlight-color: transparent }
.reach { fill: transparent }
.ring { fill: none; stroke: transparent; stroke-width: 5 }
.pointer { fill: var(--ink); stroke: white; stroke-width: 2.5; stroke-linejoin: round }

@media (hover: hover) {
  .handle:hover .ring { stroke: #ffffff90 }
}

.handle[aria-pressed="true"] .ring { stroke: white }
.handle:focus-visible .reach { stroke: var(--ink); stroke-width: 3; rx: 14px }
