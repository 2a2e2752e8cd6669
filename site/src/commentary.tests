import ./championship { fixtures }
import ./field { camel_at }
import ./helpers { between, wander }
import ./run

const noses = between((0, 0), (1, 0))

fn last_call(round_index: Int, plan: [Crossing]) -> Text {
  call(run.following(fixtures[round_index].round(), plan), plan.size - 1)
}

test "the M has now changed camels three times" {
  plan = [between((0, 2), (1, 0)), between((1, 0), (2, 2)), between((0, 0), (2, 2))]
  expect last_call(2, plan)
    == "LICE and GAME cut across each other, and walk on as MICE and GALE."
      + " The M has now changed camels three times, hitching a ride with Jade to get from Henna to Indigo!"
      + " And that's every order filled!"
}

test "a crossing with nothing to note gets some patter" {
  expect last_call(2, [between((0, 2), (1, 0))])
    .ends_with("LICE and MART. Textbook. I don't know which textbook.")
}

test "trading straight back is no hitched ride" {
  expect last_call(0, [noses, noses])
    == "MALT and SOLE meet nose to nose, and walk on as SALT and MOLE."
      + " They've traded straight back! The S has now changed camels twice!"
      + " Indigo had the right word, and gave it away. Brave."
}

test "a letter traded for its twin neither fills an order nor gives one away" {
  expect last_call(0, [noses, between((0, 2), (1, 2))])
    == "MALT and SOLE bump hump to hump, and walk on as MALT and SOLE."
      + " Perfectly legal, perfectly pointless, and it counts."
}

// The model numbers the slabs, moves them with the crossings, and keeps a tally for each.
test "the commentator's counts agree with a tally of numbered slabs" (choices: List<u8>) {
  attempt = wander(Run(fixtures[each(0, 6)].round()), choices)
  letters = attempt.round.start.letters
  var loads = List.filled_by(letters.size, slab => Int(slab)), tally = List.filled(letters.size, 0)
  for step, crossing in attempt.plan {
    touching = [crossing.first, crossing.second].map(camel => 4 * camel.caravan + camel.place)
    loads.swap(touching[0], touching[1])
    moved = touching.map(index => loads[index])
    for slab in moved { tally[slab] += 1 }

    (said, most) = (call(attempt, step), max(tally[moved[0]], tally[moved[1]]))
    expect said.contains("has now changed camels") == (most >= 2)
    expect most < 2 or moved.any(slab => {
      tally[slab] == most
        and said.contains("The {Char(letters[slab])} has now changed camels {times(most)}")
    })
  }

  for slab, letter in letters {
    said = summing_up(attempt, journey.starting_on(camel_at(slab), attempt.plan))
    expect said.contains("that {Char(letter)}:") and said.contains("camels {times(tally[slab])},")
  }

  offered = journey.travelers(attempt.plan).map(slab => tally[slab.origin().index()])
  expect offered == tally.filter(count => count > 0).sorted().reversed()
}

test times {
  1 => "once"
  2 => "twice"
  3 => "three times"
  4 => "four times"
  5 => "five times"
  6 => "6 times"
}
