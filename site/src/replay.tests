import json
import test_tabs { css, open_tab, wait }
import ./championship { fixtures }
import ./helpers {
  bookmark_key, first_round, make_six_of_seven_crossings, open_round, remark, salt_salt_mole, slabs,
  spot, trade, verdict, win_first_round,
}
import ./logbook { Bookmark }

with test_tabs

test "the replay goes through the run, can be paused, and stops at its end" {
  tab = open_tab("/")
  tab.set_frame_rate(5)
  expect tab.is_disabled("Slow replay")
  win_first_round(tab)
  tab.click("Slow replay")
  expect slabs(tab) == "SALT MOLE ROPE" and tab.texts(css("#crossings")) == ["0"]
  wait(5s)
  tab.click("Pause")
  wait(20s)
  expect slabs(tab) == "MALT SOLE ROPE" and tab.texts(css("#crossings")) == ["1"]
  expect remark(tab).starts_with("SALT and MOLE") and tab.count(css(".change")) == 2

  tab.click("Play")
  wait(9s)
  expect slabs(tab) == "MALT POLE ROSE"
  tab.click("Play")
  expect slabs(tab) == "SALT MOLE ROPE"
}

test "winding to the middle of a crossing shows its two camels at the gate" {
  tab = open_tab("/")
  win_first_round(tab)
  tab.click("Slow replay")
  tab.type("Moment", "140")
  wait(5s)
  expect tab.is_visible("Replay · crossing 2 of 2") and slabs(tab) == "MALT SOLE ROPE"
  expect spot(tab, (1, 0)) == (706.0, 403.0) and spot(tab, (2, 2)) == (706.0, 483.0)
}

test "the replay of a slower run has the round's record, and each crossing's own call" {
  tab = open_tab("/")
  var calls = List<Text>()
  for (first, second) in [((0, 2), (1, 2)), ((0, 0), (1, 0)), ((1, 0), (2, 2))] {
    trade(tab, first, second)
    calls.push(remark(tab))
  }

  tab.click("Slow replay")
  for step, live_call in calls {
    tab.type("Moment", "{100 * step + 80}")
    expect remark(tab) == live_call
    expect tab.texts(css("#crossings, #record")) == ["{step + 1}", "2"]
  }
}

test "the record run can be watched after a slower win, and leaves that win as it was" {
  tab = open_tab("/")
  trade(tab, (0, 2), (1, 2))
  expect not tab.is_visible("Watch the record run")
  win_first_round(tab)
  tab.click("Watch the record run")
  expect tab.is_visible("Replay · crossing 1 of 2")
  tab.click("Back to live")
  expect tab.texts(css(".medal text")) == ["Silver", "3", "crossings"]
}

test "choosing a round ends the replay" {
  tab = open_tab("/")
  trade(tab, (0, 0), (1, 0))
  tab.click("Slow replay")
  open_round(tab, each(1, 7))
  expect tab.is_visible("Ask the guide")
}

test "the buttons for the T of EAST and the T of HEAT read differently" {
  tab = open_tab("/")
  make_six_of_seven_crossings(tab)
  trade(tab, (0, 1), (1, 1))
  tab.click("Slow replay")
  expect tab.texts("T from Jade camel 4") != tab.texts("T from Plum camel 4")
}

// Some of these runs move both Os of MOON, which begin in one caravan.
test "in every round, no two buttons read alike, and a twin's says where it began" {
  index = each(0..fixtures.size)
  round = fixtures[index].round()
  twin_trades = round.start.allowed_crossings().filter(one => round.start.after(one) == round.start)
  plan = twin_trades + round.record_plan
  tab = open_tab("/")
  tab.store(:local, bookmark_key, json.encode(Bookmark { entered: :championship(index), plan }))
  tab.reload()
  tab.click("Slow replay")

  buttons = tab.texts(css(".follow button"))
  moved = Set.of(plan.flat_map(crossing => [crossing.first, crossing.second]))
  expect Set.of(buttons).size == moved.size
  for camel in moved {
    (letter, word) = ("{Char(round.start.letter(camel))}", round.start.text(camel.caravan))
    has_twin = buttons.count(button => button.starts_with(letter)) > 1
    places: List<Text> = ["1st", "2nd", "3rd", "4th"]
    expect tab.texts("{letter} from {team(camel.caravan).title} camel {camel.place + 1}")
      == [if has_twin { "{letter} {places[camel.place]} in {word}" } else { letter }]
  }
}

test "twins from two caravans that began as the same word are told apart by their teams" {
  tab = open_tab(salt_salt_mole)
  trade(tab, (0, 0), (2, 0))
  trade(tab, (0, 0), (1, 0))
  tab.click("Slow replay")
  expect tab.texts(css(".follow button")).sorted()
    == ["M", "S 1st in Henna's SALT", "S 1st in Indigo's SALT"]
}

test "each replay has its own run and caption, whichever was watched before" {
  tab = open_tab("{first_round}&run=1323-1121-2133")
  for _ in 0..2 { trade(tab, (0, 2), (1, 2)) }
  win_first_round(tab)
  for (button, caption) in [
    ("Watch their run", "Your rival's run · crossing 1 of 3"),
    ("Watch the record run", "Replay · crossing 1 of 2"),
    ("Slow replay", "Replay · crossing 1 of 4"),
  ] {
    tab.click(button)
    expect tab.texts(css(".caption")) == [caption]
    tab.press("escape")
  }

  expect verdict(tab)
    == "Silver! Home in 4 crossings, 2 more than the record. You're 1 behind your rival."
}
