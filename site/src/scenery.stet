// The sky and the dunes. They run far past the picture's sides, to fill a wide window.

const ridges = [
  "M -900 130 Q -600 60 -350 120 T 60 100 Q 170 62 300 112 Q 420 140 560 96 Q 640 72 760 116 Q 900 140 1030 88 Q 1130 62 1300 120 T 2000 100",
  "M -900 150 Q -500 190 -200 140 Q 0 104 190 146 Q 300 164 400 134 Q 480 112 620 152 Q 780 176 900 138 Q 1000 114 1200 160 T 2000 140",
  "M -900 200 Q -400 150 0 196 Q 240 214 480 182 Q 680 160 880 196 Q 1100 226 1400 180 T 2000 200",
  "M -900 330 Q -300 390 60 330 Q 320 286 600 336 Q 860 378 1100 316 T 2000 340",
  "M -900 500 Q -300 440 100 506 Q 380 548 640 492 Q 880 448 1140 508 T 2000 480",
]

pub view Scenery() {
  <defs>
    <linearGradient id="sky" x2="0" y2="1">
      <stop class="zenith" offset="0"/>
      <stop class="horizon" offset="1"/>
    </linearGradient>
    <linearGradient id="dune" x2="0" y2="1">
      <stop class="crest" offset="0"/>
      <stop class="hollow" offset="0.6"/>
    </linearGradient>
    <pattern id="ripples" width="310" height="170" patternUnits="userSpaceOnUse">
      <path
        class="ripple"
        d="M 20 40 q 16 -7 32 0 t 32 0 M 44 52 q 14 -6 28 0 t 28 0 M 190 128 q 18 -7 36 0 t 36 0"
      />
    </pattern>
  </defs>
  <rect x="-900" width="2900" height="150" fill="url(#sky)"/>
  <g class="stars">
    for i in 0..70 {
      <circle cx={i * 379 % 1700 - 300} cy={i * i * 37 % 101} r={0.7 + F64(i % 3) * 0.4}/>
    }
  </g>
  <g class="sun">
    <circle r="58" opacity="0.14"/>
    <circle r="42" opacity="0.22"/>
    <circle r="28"/>
  </g>
  for i, ridge in ridges key i {
    <path class="ridge" class.far={i == 0} class.middle={i == 1} d="{ridge} V 900 H -900 Z"/>
  }
  <rect x="-900" y="200" width="2900" height="460" fill="url(#ripples)"/>
  <g transform="translate(290 176) scale(0.9)"><Palm/></g>
  <g transform="translate(326 172) scale(-0.62 0.62)"><Palm/></g>
  <g transform="translate(1040 150) scale(0.45)"><Palm/></g>
}

view Palm() {
  <path class="trunk" d="M 0 0 Q 4 -50 -10 -92"/>
  for angle in [-50, -15, 22] {
    for side in [-1, 1] {
      <path
        class="frond"
        transform="translate(-10 -92) scale({side} 1) rotate({angle})"
        d="M 0 0 Q 28 -20 52 10 Q 26 -4 0 0"
      />
    }
  }
}
