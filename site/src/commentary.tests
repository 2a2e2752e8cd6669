import ./championship { fixtures }
import ./helpers { between }
import ./run

const noses = between((0, 0), (1, 0))

fn last_call(round_index: Int, plan: [Crossing]) -> Text {
  call(run.following(fixtures[round_index].round(), plan), plan.size - 1)
}

test "the M has now changed camels three times" {
  plan = [between((0, 2), (1, 0)), between((1, 0), (2, 2)), between((0, 0), (2, 2))]
  expect last_call(2, plan)
    == "LICE and GAME cut across each other, and walk on as MICE and GALE."
      + " The M has now changed camels three times, hitching a ride with Jade to get from Henna to Indigo!"
      + " And that's every order filled!"
}

test "a crossing with nothing to note gets some patter" {
  expect last_call(2, [between((0, 2), (1, 0))])
    .ends_with("LICE and MART. Textbook. I don't know which textbook.")
}

test "trading straight back is no hitched ride" {
  expect last_call(0, [noses, noses])
    == "MALT and SOLE meet nose to nose, and walk on as SALT and MOLE."
      + " They've traded straight back! The S has now changed camels twice!"
      + " Indigo had the right word, and gave it away. Brave."
}

test "a letter traded for its twin neither fills an order nor gives one away" {
  expect last_call(0, [noses, between((0, 2), (1, 2))])
    == "MALT and SOLE bump hump to hump, and walk on as MALT and SOLE."
      + " Perfectly legal, perfectly pointless, and it counts."
}
