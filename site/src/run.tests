import ./championship { fixtures }
import ./field { Field }
import ./helpers { between, wander }

const noses = between((0, 0), (1, 0))

test "the first round is won in two crossings, and undo takes them back in turn" {
  var run = Run(fixtures[0].round())
  expect run.cross(noses) and not run.is_won()
  expect run.cross(between((1, 0), (2, 2))) and run.is_won()
  expect run.undo() == between((1, 0), (2, 2))
  expect run.field() == Field("MALT SOLE ROPE") and not run.is_won()
  expect run.undo() == noses
  expect run.undo() is none
  expect run.field() == Field("SALT MOLE ROPE")
}

test "following a plan stops at its first crossing that isn't allowed" {
  run = following(fixtures[0].round(), [noses, between((0, 1), (1, 0)), noses])
  expect run.plan == [noses]
}

test "every round's record plan wins it" {
  round = fixtures[each(0..fixtures.size)].round()
  expect following(round, round.record_plan).is_won()
}

test "a run that wanders keeps its letters" (choices: List<u8>) {
  run = wander(Run(fixtures[11].round()), choices)
  expect run.field().letters.sorted() == "AEEFIIKLLMMNOORT".bytes
}

test "the guide finds the way from two crossings past the record, but not from three" {
  var run = Run(fixtures[0].round())
  far = solver.shortest_plan(run.field(), Field("POLE MALT ROSE"), 9) else panic("no way there")
  for crossing in far { expect run.cross(crossing) }
  expect run.way_to_market() is none
  _ = run.undo()
  expect run.way_to_market()?.size == 4
}

test "the ordered words don't win while they're on the wrong caravans" {
  swapped = round.solve(Field("SALT MALT ROPE"), Field("MALT SALT ROPE"), 1) else panic("no round")
  var run = Run(swapped)
  expect not run.is_won()
  expect run.cross(noses) and run.is_won()
}
