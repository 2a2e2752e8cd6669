// The shapes that the commentator's marker makes, as SVG paths with a shaky hand.
import math { pi, tau }
import ./field { Caravan }
import ./layout { Point, Scene }

// An arrow stops this far from the middle of a slab, to leave its letter clear.
const clearance = 36.0

// A ring that overshoots its own start, as a quick one does.
pub fn ring(center: Point, radius: F64) -> Text {
  through(List.filled_by(30, i => {
    angle = F64(i) / 24.0 * tau - 2.0
    reach = radius + F64(i) * 0.3 + 1.5 * (angle * 2.0).sin()
    center + Point { x: angle.cos(), y: angle.sin() } * reach
  }))
}

// A point that's `part` of the way along an arc. It bows to one side, so the way back misses it.
pub fn along_arc(from: Point, to: Point, bow: F64, part: F64) -> Point {
  way = to - from
  from + way * part + sideways(way) * (bow * (part * pi).sin() + 1.5 * (part * 17.0).sin())
}

pub fn hop(from: Point, to: Point, bow: F64) -> Text {
  arc = List.filled_by(41, i => along_arc(from, to, bow, F64(i) / 40.0))
  arrow(arc.filter(point => min(length(point - from), length(point - to)) > clearance))
}

// An arrow along a caravan's route, through the gate and on toward the market.
pub fn route(scene: Scene, caravan: Caravan) -> Text {
  arrow(List.filled_by(49, i => {
    x = layout.gate_x + 360.0 - F64(i) * 15.0
    Point { x, y: scene.poses[caravan].route_y(x) + 2.5 * (F64(i + caravan * 3) * 0.7).sin() }
  }))
}

fn arrow(points: [Point]) -> Text {
  [.., before, tip] = points else return ""
  way = tip - before
  (base, barb) = (tip - direction(way) * 16.0, sideways(way) * 10.0)
  "{through(points)} {through([base + barb, tip, base - barb])}"
}

fn through(points: [Point]) -> Text { "M " + points.map(point => point.text()).join(" L ") }

fn length(way: Point) -> F64 { (way.x * way.x + way.y * way.y).sqrt() }

// Two camels can be in the same spot for a moment as their caravans change lanes.
fn direction(way: Point) -> Point {
  if length(way) == 0.0 { Point { y: 1.0 } } else { way / length(way) }
}

fn sideways(way: Point) -> Point { Point { x: direction(way).y, y: -direction(way).x } }

expect direction(Point {}) == Point { y: 1.0 }
