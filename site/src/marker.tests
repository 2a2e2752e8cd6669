import ./championship { fixtures }
import ./field { Camel }
import ./footage
import ./helpers { wander }
import ./run { Run }

type Choices = List<u8> where 1 <= it.size <= 12
type Tick = Int where 0 <= it <= 100

// Whether a slab hides any of the square that reaches this far from a point.
fn is_covered(scene: Scene, point: Point, reach: F64) -> Bool {
  gaps = List.filled_by(scene.field.letters.size, index => scene.slab(camel_at(index)) - point)
  gaps.any(gap => gap.x.abs() < 24.0 + reach and gap.y.abs() < 26.0 + reach)
}

fn expect_readable_numbers(round_index: Int, choices: Choices, tick: Tick) {
  attempt = wander(Run(fixtures[round_index].round()), choices)
  frame = footage.frame_at(attempt, F64(choices.size - 1) + F64(tick) / 100.0)
  for slab in journey.travelers(attempt.plan[..frame.made]) {
    drawn = hops(frame.scene, slab)
    expect drawn.size == slab.changes()
    for change, hop in drawn {
      expect not is_covered(frame.scene, hop.number_at, 14.0)
      expect drawn[..change].all(earlier => length(earlier.number_at - hop.number_at) >= 26.0)

      // It leaves its arrow only if all of that is taken, and then just to get past what's there.
      expect hop.shaft.has(hop.number_at) or hop.shaft.all(point => {
        is_covered(frame.scene, point, 19.0)
          or drawn[..change].any(earlier => length(earlier.number_at - point) < 28.0)
      })

      expect hop.shaft.any(point => length(point - hop.number_at) < 48.0 + 28.0 * F64(change))
    }
  }
}

test "at any moment, each number is in the open and by its own arrow" (
  is_large: Bool,
  choices: Choices,
  tick: Tick,
) {
  expect_readable_numbers(if is_large { 6 } else { 0 }, choices, tick)
}

test "a number finds room when a slab in the air covers its whole arrow" {
  expect_readable_numbers(6, [65, 7, 19, 129], 66)
  expect_readable_numbers(6, [27, 11, 22, 0, 100, 100, 22, 22, 22], 63)
}

test "whichever camels are at the gate, any arrow's ends show, nearest to its own two slabs" {
  start = fixtures[each(0, 6)].start
  camels = List.filled_by(start.letters.size, index => camel_at(index))
  pairs: List<List<Camel>> =
    camels.flat_map(a => camels.filter(b => a.caravan < b.caravan).map(b => [a, b]))
  for picked in pairs + [List<Camel>()] {
    scene = Scene { field: start, poses: layout.lined_up(start.caravan_count(), picked) }
    for pair in pairs {
      slab = Journey { camels: pair + pair }
      for change, hop in hops(scene, slab) {
        for end, point in [hop.shaft[0], hop.shaft[hop.shaft.size - 1]] {
          nearest = camels.min_by(camel => length(scene.slab(camel) - point))
          expect nearest == slab.camels[change + end] and not is_covered(scene, point, 0.0)
        }
      }
    }
  }
}
