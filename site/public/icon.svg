<svg xmlns="http://www.w3.org/2000/svg" viewBox="-28 -28 56 56">
  <path d="M -22 -22 L -15 -26 H 21 L 24 -17 V 22 L 19 25 H -21 L -24 16 Z" fill="#ffcd57" stroke="#3d4fc0" stroke-width="4"/>
  <text y="13" font-family="Georgia, serif" font-size="36" font-weight="700" text-anchor="middle" fill="#241a2e">M</text>
</svg>
