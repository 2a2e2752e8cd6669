// Where things stand in the picture. The caravans face left, toward the market, so that a word
// reads from its leader to its last camel.
import ./field { Camel, Field }

pub const width = 1100.0
pub const height = 660.0
pub const camel_spacing = 108.0

// Routes touch at the gate, so the two camels that stand there are the ones that trade.
pub const gate_x = 700.0
pub const market_x = 250.0

pub data Point { x: F64 = 0.0, y: F64 = 0.0 }
pub Point is vector

// A caravan's leader is at `x`, on a route that runs level at `y`.
pub data Pose { x: F64, y: F64 }

// All that the picture needs to know about one moment.
pub data Scene { field: Field, poses: List<Pose> }

pub fn lane_y(lane: Int, lane_count: Int) -> F64 {
  if lane_count == 3 { 285.0 + 160.0 * F64(lane) } else { 250.0 + 127.0 * F64(lane) }
}

// Each caravan in its own lane, with the gate between its middle camels.
pub fn resting(count: Size) -> List<Pose> {
  List.filled_by(count, lane => Pose { x: gate_x - 1.5 * camel_spacing, y: lane_y(lane, count) })
}

pub fn Scene.feet(self, camel: Camel) -> Point {
  pose = @poses[camel.caravan]
  Point { x: pose.x + F64(camel.place) * camel_spacing, y: pose.y }
}

// Where a camel's slab sits.
pub fn Scene.saddle(self, camel: Camel) -> Point { @feet(camel) + Point { x: 6.0, y: -82.0 } }

pub fn Point.text(self) -> Text { "{@x.to_fixed(1)} {@y.to_fixed(1)}" }
