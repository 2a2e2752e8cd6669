// Setting a round, from its starting words to its orders.
import test_tabs { BrowserTab, css, open_tab }
import ./helpers {
  cross_to, first_round, open_round, pick, remark, salt_salt_mole, saved, score, set_a_round, slabs,
  trade, win_first_round,
}

with test_tabs

const make_orders = "Make these the orders"

fn orders(tab: BrowserTab) -> Text {
  tab.texts(css(".wanted")).chunks(4).map(word => word.join("")).join(" ")
}

test "the open round's starting words are suggested, and bad ones are refused with the reason" {
  tab = open_tab("/")
  open_round(tab, 7)
  for key in ["g", "c"] { tab.press(key) }
  tab.click("Rounds")
  tab.click("Set a round")
  expect tab.value(css("dialog input")) == "ROSE BEAD MOON HILL"
  for (typed, reason) in [
    ("SALT MOLX", "A round needs three or four words, not 2."),
    ("SALT MOLX ROPX", "“MOLX” isn't on the word list."),
    (
      "salt mole abcdefghijabcdefghijabcdefghijabcdefghij",
      "“ABCDEFGHIJABCDEFGHIJABCDEFGHIJ” isn't on the word list.",
    ),
    ("JINX QUIZ ECHO", "No crossing changes any of these words."),
  ] {
    tab.type(css("dialog input"), typed)
    tab.click("Set off")
    expect tab.texts(css("dialog [role=alert]")) == [reason]
  }

  tab.click("Cancel")
  expect tab.count(css("dialog")) == 0 and score(tab) == ["1", "3"]
}

test "the setter sees the record at each step, and can make the orders while it's 1 to 8" {
  set_time_limit(120s)
  tab = open_tab("/")
  set_a_round(tab, "salt, mole rope")
  expect tab.is_disabled(make_orders) and score(tab) == ["0", "0"]
  expect tab.is_visible("These are the starting words. Cross to change them.")
  for step, words in [
    "MALT SOLE ROPE", "MALT POLE ROSE", "MALT PORE LOSE", "MALT LORE POSE", "MALL TORE POSE",
    "TALL MORE POSE", "TALL MOPE ROSE", "PALL MOTE ROSE",
  ] {
    cross_to(tab, words)
    expect score(tab) == ["{step + 1}", "{step + 1}"] and tab.is_enabled(make_orders)
    expect tab.count(css(".medal, .right, .wanted")) == 0
  }

  cross_to(tab, "PALS MOTE ROLE")
  expect tab.is_disabled(make_orders) and score(tab) == ["9", "Over 8"]
  expect tab.is_visible("Too far: these would take more than 8 crossings.")
  expect saved(tab) == []

  tab.click("Undo")
  tab.click(make_orders)
  expect tab.has_text(css("#fixture"), "Friendly") and score(tab) == ["0", "8"]
  expect slabs(tab) == "SALT MOLE ROPE" and orders(tab) == "PALL MOTE ROSE"
}

test "a championship round's starts and orders make that round, with its run" {
  tab = open_tab("/")
  cross_to(tab, "SALT ROLE MOPE")
  open_round(tab, 2)
  set_a_round(tab, "salt, mole rope")
  for words in ["MALT SOLE ROPE", "MALT POLE ROSE"] { cross_to(tab, words) }
  tab.click(make_orders)
  expect tab.has_text(css("#fixture"), "Round 1 of 12") and slabs(tab) == "SALT ROLE MOPE"
  tab.click("Rounds")
  expect tab.count(css(".friendly, .won")) == 0
}

test "a friendly's record is the fewest crossings, and not the setter's, and it keeps its medal" {
  set_time_limit(120s)
  tab = open_tab("/")
  set_a_round(tab, "SALT SALT MOLE")
  for words in ["MALT SALT SOLE", "SALT MALT SOLE"] { cross_to(tab, words) }
  expect score(tab) == ["2", "1"]
  tab.click(make_orders)
  for words in ["MALT SALT SOLE", "SALT MALT SOLE"] { cross_to(tab, words) }
  expect tab.texts(css(".medal text")) == ["Silver", "2", "crossings"]
  tab.click("Start over")
  trade(tab, (1, 0), (2, 0))
  expect tab.is_visible("Gold! Home in 1 crossing, which equals the record.")

  tab.click("Next round")
  tab.reload()
  tab.click("Rounds")
  expect tab.texts(css(".friendly .won")) == ["Gold"] and tab.count(css(".friendly")) == 1
  expect tab.is_visible("0 of 12 rounds won, 0 with gold")
  tab.click("Remove SALT SALT MOLE to SALT MALT SOLE")
  tab.click("Remove")
  tab.visit(salt_salt_mole)
  tab.click("Rounds")
  expect tab.count(css(".friendly")) == 1 and tab.count(css(".won")) == 0
}

test "Cancel returns to the round in play as it was, whatever keys the setter pressed" {
  set_time_limit(120s)
  tab = open_tab("/")
  match each("picks", "win", "offer") {
    "picks" => for key in ["g", "c", "g"] { tab.press(key) }
    "win" => win_first_round(tab)
    else => {
      cross_to(tab, "MALT SOLE ROPE")
      tab.click("Start over")
    }
  }

  before = (tab.screen(), saved(tab))
  set_a_round(tab, "SALT MOLE ROPE DUNE")
  expect tab.is_disabled("Undo") and not tab.is_visible("Ask the guide")
  expect tab.has_text(css(".prompt"), "Pick a camel, then one from another caravan")
  for key in ["u", "g", "c", "1", "2", "c", "1", "2", "c", "u", "4"] { tab.press(key) }
  expect slabs(tab) == "MALT SOLE ROPE DUNE" and score(tab) == ["1", "1"]
  expect remark(tab).starts_with("SALT and MOLE meet nose to nose")
  tab.click("Cancel")
  expect (tab.screen(), saved(tab)) == before
}

test "another tab's play doesn't disturb a setting, but still ends the offer behind it" {
  (tab, other) = (open_tab("/"), open_tab("/"))
  cross_to(tab, "MALT SOLE ROPE")
  tab.click("Start over")
  set_a_round(tab, "GOLD SAND TENT")
  for key in ["1", "3"] { tab.press(key) }
  cross_to(other, "SALT ROLE MOPE")
  other.click("Undo")
  tab.press("c")
  expect slabs(tab) == "TOLD SAND GENT"
  tab.click("Cancel")
  expect slabs(tab) == "SALT MOLE ROPE" and tab.is_disabled("Undo")
}

test "choosing a round drops a setting" {
  tab = open_tab("/")
  set_a_round(tab, "GOLD SAND TENT DUNE")
  open_round(tab, each(1, 2))
  expect tab.is_visible("Ask the guide") and tab.count(css(".slab")) == 12
}

test "setting the round that's open keeps its run, even a won one" {
  tab = open_tab("/")
  win_first_round(tab)
  set_a_round(tab, "SALT MOLE ROPE")
  win_first_round(tab)
  expect tab.count(css(".medal")) == 0
  tab.click(make_orders)
  expect tab.texts(css(".medal text")) == ["Gold", "2", "crossings"]
}

test "a round may start with newcomers, but not with a word that didn't join the list" {
  tab = open_tab("/")
  set_a_round(tab, "COOT BAKE TARN")
  expect tab.texts(css("dialog [role=alert]")) == ["“TARN” isn't on the word list."]
  tab.type(css("dialog input"), "COOT BAKE WADI")
  tab.click("Set off")
  cross_to(tab, "BOOT CAKE WADI")
  expect score(tab) == ["1", "1"]
}

test "a setting ends a replay, and the run's picks and rival wait for Cancel" {
  tab = open_tab("{first_round}&run=1121-2133")
  cross_to(tab, "MALT SOLE ROPE")
  for camel in [(1, 0), (2, 2)] { pick(tab, camel) }
  tab.click("Slow replay")
  set_a_round(tab, "gold sand tent")
  expect slabs(tab) == "GOLD SAND TENT" and tab.is_disabled("Share")
  expect tab.count(css(".caption, #rival, .preview")) == 0

  for camel in [(0, 0), (2, 0)] { pick(tab, camel) }
  expect tab.texts(css(".preview b")) == ["TOLD", "GENT"]
  tab.press("escape")
  expect tab.count(css(".preview, .handle[aria-pressed=true]")) == 0

  tab.click("Cancel")
  expect slabs(tab) == "MALT SOLE ROPE" and tab.count(css(".caption")) == 0
  expect tab.texts(css("#rival, .preview b")) == ["2", "POLE", "ROSE"]
}
