import ./championship { fixtures }
import ./field { camel_at }
import ./helpers { wander }
import ./run { Run }

test "a journey ends on the camel that really has that slab" (choices: List<u8>) {
  attempt = wander(Run(fixtures[11].round()), choices)
  journeys = List.filled_by(16, index => starting_on(camel_at(index), attempt.plan))
  expect journeys.sum(slab => slab.changes()) == 2 * choices.size
  for index, slab in journeys {
    expect attempt.field().letter(slab.carrier()) == attempt.round.start.letters[index]
    expect ending_on(slab.carrier(), attempt.plan) == slab
  }
}

test "in every round's record run, some letter rides with three caravans" {
  round = fixtures[each(0..fixtures.size)].round()
  journeys =
    List.filled_by(round.start.letters.size, i => starting_on(camel_at(i), round.record_plan))
  expect journeys.any(slab => Set.of(slab.camels.map(camel => Int(camel.caravan))).size >= 3)
}

test "a hop is a repeat only if it goes the same way" {
  slab = Journey { camels: [0, 4, 0, 4].map(camel_at) }
  expect slab.times_made_before(1) == 0 and slab.times_made_before(2) == 1
}
