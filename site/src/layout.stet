// Where things stand in the picture. The caravans face left, toward the market, so that a word
// reads from its leader to its last camel.
import math { pi }
import ./field { Camel, Caravan, Crossing, Field, Place }

pub const width = 1100.0
pub const height = 660.0
pub const camel_spacing = 108.0

// Routes touch at the gate, so the two camels that stand there are the ones that trade.
pub const gate_x = 700.0

// Where a leader stands when the last camel of its caravan is at the gate.
const furthest_x = gate_x - 3.0 * camel_spacing

// How far from the gate a route begins to bend.
const bend_reach = 170.0
const market_x = 250.0

pub data Point { x: F64 = 0.0, y: F64 = 0.0 }
pub Point is vector

// A caravan's leader is at `x`, on a route that runs level at `y`. At the gate, the route bends
// down by `lean` to meet another.
pub data Pose { x: F64, y: F64, lean: F64 = 0.0 }
pub Pose is vector

// The two slabs of a crossing that has just been made, on their way to their new camels.
pub data Toss { crossing: Crossing, progress: F64 }

// All that the picture needs to know about one moment.
pub data Scene { field: Field, poses: List<Pose>, toss: Toss? = none }

pub fn lane_y(lane: Int, lane_count: Int) -> F64 {
  if lane_count == 3 { 285.0 + 160.0 * F64(lane) } else { 250.0 + 127.0 * F64(lane) }
}

fn abreast(count: Size, x: F64) -> List<Pose> {
  List.filled_by(count, lane => Pose { x, y: lane_y(lane, count) })
}

pub fn setting_out(count: Size) -> List<Pose> { abreast(count, gate_x) }
pub fn resting(count: Size) -> List<Pose> { abreast(count, gate_x - 1.5 * camel_spacing) }
pub fn at_market(count: Size) -> List<Pose> { abreast(count, furthest_x) }

// A caravan can slide only as far as keeps one of its camels at the gate.
pub fn within_reach(leader_x: F64) -> F64 { leader_x.clamp(furthest_x, gate_x) }

pub fn place_at_gate(leader_x: F64) -> Place {
  ((gate_x - leader_x) / camel_spacing).round().to_int_clamped(0, 3)
}

// Brings the picked camels to the gate. If there are two, their routes meet there.
pub fn lined_up(count: Size, picked: [Camel]) -> List<Pose> {
  var poses = resting(count)
  for camel in picked {
    poses[camel.caravan].x = gate_x - F64(camel.place) * camel_spacing
  }

  if picked is [a, b] {
    bring_together(edit poses, min(a.caravan, b.caravan), max(a.caravan, b.caravan))
  }

  poses
}

// Puts two caravans in neighboring lanes. The others keep their order in the lanes that are left.
fn bring_together(edit poses: List<Pose>, upper: Caravan, lower: Caravan) {
  count = poses.size
  var order = List.filled_by(count, i => Int(i)).filter(i => i != upper and i != lower)
  upper_lane = (upper + lower - 1) / 2
  order.insert(upper_lane, upper)
  order.insert(upper_lane + 1, lower)
  for lane, caravan in order { poses[caravan].y = lane_y(lane, count) }

  half_gap = (poses[lower].y - poses[upper].y) / 2.0
  poses[upper].lean = half_gap
  poses[lower].lean = -half_gap
}

pub fn blend(from: [Pose], to: [Pose], part: F64) -> List<Pose> {
  List.filled_by(from.size, i => from[i] + (to[i] - from[i]) * part)
}

// The caravans slow down as they near their targets, and take the last short step at once.
pub fn walked(poses: [Pose], targets: [Pose], seconds: F64) -> List<Pose> {
  gaps = List.filled_by(poses.size, i => targets[i] - poses[i])
  if gaps.all(gap => gap.x.abs() + gap.y.abs() + gap.lean.abs() < 0.5) { return targets }
  blend(poses, targets, 1.0 - (-8.0 * seconds).exp())
}

// Goes from 0 to 1 as `t` does, starting and ending gently.
pub fn smooth(t: F64) -> F64 {
  part = t.clamp(0.0, 1.0)
  part * part * (3.0 - 2.0 * part)
}

// A caravan's route as an SVG path, from the far desert through the gate to its own stall.
pub fn Scene.route(self, caravan: Caravan) -> Text {
  Pose { y, lean, .. } = @poses[caravan]
  (third, to_stall) = (bend_reach / 3.0, lane_y(caravan, @poses.size) - y)
  "M 2000 {y} H {gate_x + bend_reach}"
    + " c {-third} 0 {-2.0 * third} {lean} {-bend_reach} {lean}"
    + " s {-2.0 * third} {-lean} {-bend_reach} {-lean}"
    + " H {market_x + 100.0} c -60 0 -40 {to_stall} -100 {to_stall}"
}

pub fn Pose.route_y(self, x: F64) -> F64 {
  @y + @lean * smooth(1.0 - (x - gate_x).abs() / bend_reach)
}

// A camel goes half as far as its route bends, so that two stand side by side where routes meet.
pub fn Scene.feet(self, camel: Camel) -> Point {
  pose = @poses[camel.caravan]
  x = pose.x + F64(camel.place) * camel_spacing
  Point { x, y: (pose.y + pose.route_y(x)) / 2.0 }
}

// Where a camel's slab sits.
pub fn Scene.saddle(self, camel: Camel) -> Point { @feet(camel) + Point { x: 6.0, y: -82.0 } }

// Where a camel's slab is. Tossed slabs swing out to opposite sides, so as to miss each other.
pub fn Scene.slab(self, camel: Camel) -> Point {
  toss = @toss else return @saddle(camel)
  from = @saddle(toss.crossing.passes_to(camel))
  (way, part) = (@saddle(camel) - from, smooth(toss.progress))
  from + way * part + Point { x: way.y * 0.8 * (part * pi).sin() }
}

pub fn Point.text(self) -> Text { "{@x.to_fixed(1)} {@y.to_fixed(1)}" }
