import json
import test_tabs { BrowserTab, css, open_blank_tab, open_tab, wait }
import ./entry { Entry }
import ./field { Field }
import ./helpers {
  bookmark_key, cross_to, first_round, gold_sand_tent, notice, open_round, pick, remark,
  salt_salt_mole, slabs, stored_logbook, trade, win_first_round,
}
import ./logbook { Bookmark, Logbook }
import ./wild_card

with test_tabs

test "each round can be played to the end in as many crossings as its record says" {
  set_time_limit(120s)
  tab = open_tab("/")
  for index, record in [2, 3, 3, 4, 4, 5, 3, 4, 5, 6, 7, 8] {
    if index > 0 { tab.click("Next round") }
    expect tab.has_text(css("#fixture"), "Round {index + 1} of 12")
    for _ in 0..record {
      tab.click("Ask the guide")
      tab.click("Cross")
    }

    expect tab.texts(css("#crossings, #record")) == ["{record}", "{record}"]
    expect tab.texts(css(".slab")) == tab.texts(css(".wanted"))
  }

  tab.click("Next round")
  expect tab.has_text(css("#fixture"), "Wild card")
  tab.click("Rounds")
  expect tab.is_visible("12 of 12 rounds won, 0 with gold")
}

test "every card has the caravans and the record of the round that it opens" {
  tab = open_tab("/")
  for index, record in [2, 3, 3, 4, 4, 5, 3, 4, 5, 6, 7, 8] {
    (card, caravans) = ("#round-{index + 1}", if index < 6 { 3 } else { 4 })
    tab.click("Rounds")
    expect tab.texts(css("{card} small")) == ["{caravans} caravans · record {record}"]
    venue = tab.texts(css("{card} b")).join("")

    tab.click(css(card))
    expect tab.texts(css("#fixture, #record")) == ["Round {index + 1} of 12 · {venue}", "{record}"]
    expect tab.count(css(".strip li")) == caravans
    expect remark(tab).contains("The record is {record} crossings,")
  }
}

test "a round keeps its best medal" {
  tab = open_tab("/")
  win_first_round(tab)
  tab.click("Start over")
  trade(tab, (0, 2), (1, 2))
  win_first_round(tab)
  tab.click("Rounds")
  expect tab.texts(css("#round-1 .won")) == ["Gold"] and tab.count(css(".won")) == 1
  expect tab.is_visible("1 of 12 rounds won, 1 with gold")
  expect tab.texts(css("#round-12 small")) == ["4 caravans · record 8"]
}

test "a better run improves a round's medal" {
  tab = open_tab("/")
  for (wasted, medal) in [(3, "Bronze"), (1, "Silver"), (0, "Gold")] {
    for _ in 0..wasted { trade(tab, (0, 2), (1, 2)) }
    win_first_round(tab)
    tab.click("Rounds")
    expect tab.texts(css("#round-1 .won")) == [medal]
    tab.click(css("#round-1"))
  }
}

test "leaving four caravans for three, in the middle of a crossing, leaves nothing behind" {
  tab = open_tab("/")
  open_round(tab, 8)
  trade(tab, (0, 3), (3, 2))
  pick(tab, (3, 0))
  expect slabs(tab) == "RAIL HEAT POOL SINK"
  open_round(tab, 2)
  wait(1s)
  expect slabs(tab) == "BEAD TALE RICE" and tab.texts(css("#crossings, #record")) == ["0", "3"]
  expect tab.count(css(".handle[aria-pressed=true]")) == 0
}

test "a wild card can be won in its record, and leads to another of its size" {
  caravans = each(3, 4)
  tab = open_tab("/")
  tab.click("Rounds")
  tab.click("Draw {caravans} caravans")
  first = slabs(tab)
  record = tab.texts(css("#record"))[0].to_int() else panic("no record")
  for _ in 0..record {
    tab.click("Ask the guide")
    tab.click("Cross")
  }

  tab.click("Next round")
  expect slabs(tab) != first and tab.count(css(".slab")) == 4 * caravans
  tab.click("Rounds")
  expect tab.is_visible("0 of 12 rounds won, 0 with gold")
}

test "Draw and Next round give only the seeds that draw from the whole word list" {
  set_time_limit(120s)
  tab = open_tab("/")
  by_next_round = each(false, true)
  for _ in 0..6 {
    if by_next_round {
      tab.visit(salt_salt_mole)
      trade(tab, (1, 0), (2, 0))
      tab.click("Next round")
    } else {
      tab.click("Rounds")
      tab.click("Draw 3 caravans")
    }

    seed = tab.texts(css("#fixture"))[0].strip_prefix("Wild card · Uncharted Dune 3-")?.to_int()
    expect (seed else panic("that's no wild card")) >= wild_card.first_fresh_seed
  }
}

test "choosing the round that's under way goes back to it" {
  tab = open_tab("/")
  trade(tab, (0, 0), (1, 0))
  open_round(tab, 1)
  expect slabs(tab) == "MALT SOLE ROPE" and tab.count(css("dialog")) == 0
}

const remove_first = "Remove SALT SALT MOLE to SALT MALT SOLE"

test "Rounds lists each friendly once, newest first, with its words, record and best medal" {
  tab = open_tab(salt_salt_mole)
  trade(tab, (1, 0), (2, 0))
  for address in [gold_sand_tent, first_round, salt_salt_mole] { tab.visit(address) }

  tab.click("Rounds")
  expect tab.texts(css(".friendly b"))
    == ["GOLD SAND TENT → SOLD TANG DENT", "SALT SALT MOLE → SALT MALT SOLE"]
  expect tab.texts(css(".friendly small, .won")) == ["record 3", "record 1", "Gold"]
  expect tab.is_visible("0 of 12 rounds won, 0 with gold") and tab.is_disabled(remove_first)
  tab.click(css(".friendly:first-child .round"))
  expect slabs(tab) == "GOLD SAND TENT" and tab.count(css("dialog")) == 0
}

test "a friendly is removed with its run and its medal, but only after a yes" {
  tab = open_tab(salt_salt_mole)
  trade(tab, (1, 0), (2, 0))
  tab.visit(gold_sand_tent)
  trade(tab, (0, 0), (2, 0))
  tab.click("Rounds")
  tab.click(remove_first)
  tab.press("escape")
  expect tab.count(css(".friendly")) == 2
  tab.click(remove_first)
  tab.click("Remove")
  expect tab.texts(css(".friendly b")) == ["GOLD SAND TENT → SOLD TANG DENT"]
  tab.reload()
  expect slabs(tab) == "TOLD SAND GENT"

  tab.visit(salt_salt_mole)
  expect slabs(tab) == "SALT SALT MOLE"
  tab.click("Rounds")
  expect tab.count(css(".friendly")) == 2 and tab.count(css(".won")) == 0
}

test "a friendly that's removed while another tab has it open is listed again if that plays on" {
  (tab, other) = (open_tab(gold_sand_tent), open_tab(salt_salt_mole))
  trade(other, (0, 0), (2, 0))
  for label in ["Rounds", remove_first, "Remove"] { tab.click(label) }
  expect slabs(other) == "SALT SALT MOLE"
  tab.reload()
  tab.click("Rounds")
  expect slabs(tab) == "GOLD SAND TENT" and tab.count(css(".friendly")) == 1

  trade(other, (1, 0), (2, 0))
  expect tab.texts(css(".friendly small, .won")) == ["record 1", "Gold", "record 3"]
}

test "a listed friendly that can't be played says so, and costs no run" {
  forged = Friendly { start: Field("GOLD SAND TENT"), orders: Field("SOLD TANG DENT"), record: 2 }
  tab = open_tab("/")
  tab.store(:local, bookmark_key, json.encode(Logbook { friendlies: [forged] }))
  win_first_round(tab)
  tab.click("Rounds")
  tab.click(css(".friendly .round"))
  expect notice(tab).contains("can't be played") and slabs(tab) == "MALT POLE ROSE"
}

test "a wild card that was begun can be gone back to, until the player moves on from its win" {
  tab = open_tab("/")
  for _ in 0..2 {
    tab.click("Rounds")
    expect tab.count(css(".back-to")) == 0
    tab.click("Draw 3 caravans")
  }

  for key in ["g", "c"] { tab.press(key) }
  (venue, left_as) = (tab.texts(css("#fixture"))[0].replace("Wild card · ", ""), slabs(tab))
  open_round(tab, 12)
  tab.reload()
  tab.click("Rounds")
  tab.click("Back to {venue}")
  expect slabs(tab) == left_as and tab.texts(css("#crossings")) == ["1"]

  for key in ["g", "c", "g", "c", "g", "c", "g", "c"] { tab.press(key) }
  tab.click("Next round")
  tab.click("Rounds")
  expect tab.count(css(".back-to")) == 0
}

test "Back to shows a won wild card as it was, until the player moves on" {
  tab = open_tab("/")
  for label in ["Rounds", "Draw 3 caravans"] { tab.click(label) }
  while not tab.is_visible("Next round") {
    for key in ["g", "c"] { tab.press(key) }
  }

  (medal, venue) = (tab.texts(css(".medal text")), tab.texts(css("#fixture"))[0])
  tab.click("Share")
  link = tab.copied() else panic("no link was copied")
  expect medal[0] == "Silver" and link.contains("&run=")

  for label in ["Rounds", venue.replace("Wild card ·", "Back to")] { tab.click(label) }
  expect tab.texts(css(".medal text")) == medal
  tab.set_clipboard("")
  for label in ["Share", "Slow replay"] { tab.click(label) }
  expect tab.copied() == link and tab.is_visible("Replay · crossing 1 of {medal[1]}")

  for label in ["Back to live", "Next round", "Rounds"] { tab.click(label) }
  expect tab.count(css(".back-to")) == 0
  tab.click(css("#round-1"))
  win_first_round(tab)
  open_round(tab, 1)
  expect slabs(tab) == "SALT MOLE ROPE" and tab.is_disabled("Undo")
}

test "going back to one wild card moves on from another's win" {
  tab = open_tab("/")
  for label in ["Rounds", "Draw 3 caravans"] { tab.click(label) }
  for key in ["g", "c"] { tab.press(key) }
  (back, left_as) = (tab.texts(css("#fixture"))[0].replace("Wild card ·", "Back to"), slabs(tab))
  for label in ["Rounds", "Draw 4 caravans"] { tab.click(label) }
  while not tab.is_visible("Next round") {
    for key in ["g", "c"] { tab.press(key) }
  }

  tab.click("Rounds")
  expect tab.count(css(".back-to")) == 2
  tab.click(back)
  expect slabs(tab) == left_as and tab.texts(css("#crossings")) == ["1"]
  tab.click("Rounds")
  expect tab.texts(css(".back-to")) == [back]
}

type Detour = nothing | replay | set_a_round | link | reload

// The saved run is looked at too, since the guide's help doesn't show until a verdict.
fn card_run(tab: BrowserTab, card: Entry) -> (Text, List<Text>, Bookmark) {
  shown = tab.texts(css("#fixture, #crossings, #verdict"))
  (slabs(tab), shown, stored_logbook(tab).bookmark(card))
}

test "Back to never changes a card's run, however it stands or was left" {
  set_time_limit(120s)
  card = Entry.wild_card(14893, 3)
  tab = open_blank_tab()
  tab.store(:local, bookmark_key, json.encode(Logbook { ..Logbook(), last_played: card }))
  tab.visit("/")
  cross_to(tab, "LOON LATE ROSE")
  for key in each("escape", "g", "g c", "g c g c g c", "g c g c g c u").split(' ') {
    tab.press(key)
  }

  left_as = card_run(tab, card)
  match Detour.all[each(0..Detour.all.size)] {
    :nothing => {}
    :replay => tab.click("Slow replay")
    :set_a_round => helpers.set_a_round(tab, "salt mole dune")
    :link => tab.visit(first_round)
    :reload => tab.reload()
  }

  for label in ["Rounds", "Back to Uncharted Dune 3-14893"] { tab.click(label) }
  expect card_run(tab, card) == left_as
}
