// The shapes that the commentator's marker makes, as SVG paths with a shaky hand.
import math { pi, tau }
import ./field { Caravan, camel_at }
import ./journey { Journey }
import ./layout { Point, Scene, smooth }

// An arrow stops this far from the middle of a slab, to leave its letter clear.
const clearance = 36.0

// How far from the middle of a slab an arrow goes round it, and a number sits.
const arrow_berth = 58.0
const number_berth = 43.0
const number_width = 28.0

// One change of camels: the points of its arrow, and where its number goes.
pub data Hop { shaft: List<Point>, number_at: Point }

// A ring that overshoots its own start, as a quick one does.
pub fn ring(center: Point, radius: F64) -> Text {
  through(List.filled_by(30, i => {
    angle = F64(i) / 24.0 * tau - 2.0
    reach = radius + F64(i) * 0.3 + 1.5 * (angle * 2.0).sin()
    center + Point { x: angle.cos(), y: angle.sin() } * reach
  }))
}

// A point that's `part` of the way along an arc. It bows to one side, so the way back misses it.
fn along_arc(from: Point, to: Point, bow: F64, part: F64) -> Point {
  way = to - from
  from + way * part + sideways(way) * (bow * (part * pi).sin() + 1.5 * (part * 17.0).sin())
}

// An arrow may pass under a slab on its way, but its ends and its number are kept in the open.
pub fn hops(scene: Scene, slab: Journey) -> List<Hop> {
  shafts = List.filled_by(slab.changes(), change => hop_shaft(scene, slab, change))
  slabs = List.filled_by(scene.field.letters.size, index => scene.slab(camel_at(index)))
  var drawn = List<Hop>()
  for change, shaft in shafts {
    neighbors =
      shafts[max(change - 2, 0)..change] + shafts[change + 1..min(change + 3, shafts.size)]
    drawn.push(Hop { shaft, number_at: number_spot(shaft, neighbors, slabs, drawn) })
  }

  drawn
}

fn hop_shaft(scene: Scene, slab: Journey, change: Size) -> List<Point> {
  ends = slab.camels[change..change + 2]
  (from, to) = (scene.saddle(ends[0]), scene.saddle(ends[1]))

  // A hop that has been made before swings wider, so that both can be seen.
  bow = 58.0 + 32.0 * F64(slab.times_made_before(change))
  var arc = List.filled_by(41, i => along_arc(from, to, bow, F64(i) / 40.0))

  // At the gate, another slab comes close enough to hide an end, or to be taken for it.
  for index in 0..scene.field.letters.size {
    if ends.has(camel_at(index)) { continue }
    other = scene.saddle(camel_at(index))
    crowding = smooth((layout.camel_spacing - min(length(other - from), length(other - to))) / 28.0)
    if crowding > 0.0 { swerve(edit arc, other, crowding) }
  }

  // The middle point always stays, so there's an arrow however close the two camels are.
  open = arc.filter(point => {
    point == arc[20] or min(length(point - from), length(point - to)) > clearance
  })

  tail = from + direction(open[0] - from) * clearance
  tip = to + direction(open[open.size - 1] - to) * clearance
  [tail] + open + [tip]
}

// Bends an arc sideways to go round a slab, by `part` of what that takes. Its ends stay put.
fn swerve(edit arc: List<Point>, slab: Point, part: F64) {
  last = arc.size - 1
  var nearest = 1
  for i in 2..last {
    if length(arc[i] - slab) < length(arc[nearest] - slab) { nearest = i }
  }

  (gap, side) = (arc[nearest] - slab, sideways(arc[nearest + 1] - arc[nearest - 1]))
  if length(gap) >= arrow_berth { return }

  // It goes round on the side that it bows to, unless it's well over on the other.
  offset = gap.x * side.x + gap.y * side.y
  push = side * (((if offset > -20.0 { arrow_berth } else { -arrow_berth }) - offset) * part)
  for i in 1..last {
    end = if i < nearest { 0 } else { last }
    arc[i] = arc[i] + push * (F64(i - end) / F64(nearest - end) * pi / 2.0).sin()
  }
}

// A number goes on a clear stretch of its arrow, near the middle, and if possible where it can't be
// taken for a neighboring arrow's.
fn number_spot(shaft: [Point], neighbors: [List<Point>], slabs: [Point], earlier: [Hop]) -> Point {
  middle = shaft[shaft.size * 2 / 5]
  var on_shaft: Point? = none
  for point in shaft.sorted_by(other => length(other - middle)) {
    if not is_clear(point, slabs, earlier) { continue }
    if neighbors.all(other => other.all(near => length(near - point) >= 20.0)) { return point }
    on_shaft = on_shaft else point
  }

  // A slab in the air can cover all of a short arrow, so then this looks round it in a spiral.
  var spot = on_shaft else middle
  var angle = 0.0
  while not is_clear(spot, slabs, earlier) {
    angle += 0.5
    spot = middle + Point { x: angle.cos(), y: angle.sin() } * angle
  }

  spot
}

fn is_clear(spot: Point, slabs: [Point], earlier: [Hop]) -> Bool {
  slabs.all(slab => max((spot.x - slab.x).abs(), (spot.y - slab.y).abs()) >= number_berth)
    and earlier.all(hop => length(spot - hop.number_at) >= number_width)
}

// An arrow along a caravan's route, through the gate and on toward the market.
pub fn route(scene: Scene, caravan: Caravan) -> Text {
  arrow(List.filled_by(49, i => {
    x = layout.gate_x + 360.0 - F64(i) * 15.0
    Point { x, y: scene.poses[caravan].route_y(x) + 2.5 * (F64(i + caravan * 3) * 0.7).sin() }
  }))
}

pub fn arrow(points: [Point]) -> Text {
  [.., before, tip] = points else return ""
  way = tip - before
  (base, barb) = (tip - direction(way) * 16.0, sideways(way) * 10.0)
  "{through(points)} {through([base + barb, tip, base - barb])}"
}

fn through(points: [Point]) -> Text { "M " + points.map(point => point.text()).join(" L ") }

fn length(way: Point) -> F64 { (way.x * way.x + way.y * way.y).sqrt() }

// Two camels can be in the same spot for a moment as their caravans change lanes.
fn direction(way: Point) -> Point {
  if length(way) == 0.0 { Point { y: 1.0 } } else { way / length(way) }
}

fn sideways(way: Point) -> Point { Point { x: direction(way).y, y: -direction(way).x } }

expect direction(Point {}) == Point { y: 1.0 }
