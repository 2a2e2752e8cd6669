// The camels, their slabs and the market's stalls. Each takes its team's color from `color`.
import math { tau }
import ./layout { Point }

pub view CamelFigure(feet: Point, is_leader: Bool) {
  // The legs swing by the distance walked, and are straight wherever a camel can come to rest.
  live stride = ((feet.x - layout.gate_x) / layout.camel_spacing * tau).sin() * 18.0

  <g class="camel" transform="translate({feet.text()})">
    <ellipse class="shadow" cx="8" rx="42" ry="5"/>
    if not is_leader { <path class="rope" d="M -52 -82 Q -58 -46 -73 -52"/> }
    <g class="far-side"><Leg x={-8} angle={-@stride}/><Leg x={20} angle={@stride}/></g>
    <path class="tail" d="M 35 -52 q 8 6 6 22"/>
    <Leg x={-16} angle={@stride}/>
    <Leg x={28} angle={-@stride}/>
    <path
      class="coat"
      d="M -22 -60 C -14 -74 -8 -82 6 -82 C 24 -82 37 -64 37 -50 C 37 -36 22 -33 6 -33 L -16 -36 C -40 -38 -46 -54 -45 -79 L -56 -79 Q -63 -81 -61 -87 Q -58 -92 -50 -93 Q -44 -97 -38 -94 L -33 -99 L -33 -89 C -34 -72 -34 -56 -22 -60 Z"
    />
    <circle class="eye" cx="-45" cy="-89" r="1.7"/>
    <path class="halter" d="M -53 -92 l 1 13 M -45 -66 l 12 -2"/>
    <path class="blanket" d="M -17 -68 H 30 L 31 -44 Q 6 -39 -18 -44 Z"/>
    <path class="fringe" d="M -16 -44 Q 6 -39 31 -44"/>
  </g>
}

view Leg(x: Int, angle: F64) {
  <path
    class="coat"
    transform="translate({x} -42) rotate({angle.to_fixed(1)})"
    d="M -6 -4 H 7 L 3 19 Q 4 22 2 25 L 2 42 H -7 Q -7 38 -2 37 L -3 25 Q -5 22 -3 19 Z"
  />
}

// A slab turns gold, and gets a tick, when its letter is the one that's ordered for its place.
pub view Slab(center: Point, letter: u8, is_right: Bool) {
  <g class="slab" class.right={is_right} transform="translate({center.text()})">
    <path class="salt" d="M -22 -22 L -15 -26 H 21 L 24 -17 V 22 L 19 25 H -21 L -24 16 Z"/>
    <text class="letter" y="13">"{Char(letter)}"</text>
    if is_right {
      <circle class="seal" cx="23" cy="-23" r="8"/>
      <path class="tick" d="M 19 -23 l 3 3 l 5 -6"/>
    }
  </g>
}

pub view Stall(y: F64, order: [u8], carried: [u8]) {
  <g class="stall" transform="translate(30 {y})">
    <ellipse class="shadow" cx="110" cy="6" rx="122" ry="9"/>
    <rect class="shade" x="6" y="-84" width="204" height="80"/>
    <path class="awning" d="M 14 -104 H 202 L 220 -78 H -4 Z"/>
    for i in 0..7 {
      <path
        class="awning"
        class.pale={i % 2 == 1}
        d="M {14.0 + F64(i) * 26.86} -104 h 26.86 L {28 + i * 32} -78 a 16 11 0 0 1 -32 0 Z"
      />
    }
    <rect class="awning" y="-10" width="216" height="17" rx="3"/>
    <text class="sign" x="108" y="3">"ORDERED"</text>
    for place, letter in order key place {
      <g
        class="wanted"
        class.right={carried[place] == letter}
        transform="translate({36 + place * 48} -36)"
      >
        <rect x="-21" y="-23" width="42" height="44" rx="5"/>
        <text class="letter" y="11">"{Char(letter)}"</text>
      </g>
    }
  </g>
}
