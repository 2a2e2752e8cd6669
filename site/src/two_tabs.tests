// Tabs that share a storage. These take turns, and test/busy_tabs.py runs them side by side.
import json
import test_tabs { css, open_tab }
import ./helpers {
  between, bookmark_key, open_round, score, slabs, stored_logbook, trade, verdict, win_first_round,
}
import ./logbook { Bookmark, Logbook }

with test_tabs

test "medals that are won in two tabs at once are both kept" {
  (first, second) = (open_tab("/"), open_tab("/"))
  open_round(second, 2)
  trade(second, (1, 1), (2, 1))
  win_first_round(first)
  trade(second, (1, 2), (2, 0))
  trade(second, (0, 3), (1, 2))
  first.reload()
  first.click("Rounds")
  expect first.is_visible("2 of 12 rounds won, 2 with gold")
}

test "a tab that was left open doesn't erase the run that another tab saved" {
  (idle, busy) = (open_tab("/"), open_tab("/"))
  open_round(busy, 2)
  trade(busy, (1, 1), (2, 1))
  busy.close()
  open_round(idle, 2)
  idle.reload()
  expect slabs(idle) == "BEAD TILE RACE"
}

test "the guide's help in one tab counts in another" {
  (first, second) = (open_tab("/"), open_tab("/"))
  second.click("Ask the guide")
  win_first_round(first)
  expect first.has_text(css(".medal"), "Silver")
}

test "a hidden tab keeps its picks through play in another round, but not through a win in its own" {
  (idle, busy) = (open_tab("/"), open_tab("/"))
  idle.press("g")
  idle.hide()
  open_round(busy, 2)
  trade(busy, (1, 1), (2, 1))
  idle.show()
  expect idle.is_enabled("Cross")

  idle.hide()
  open_round(busy, 1)
  win_first_round(busy)
  idle.show()
  idle.press("c")
  expect idle.texts(css(".medal text")) == ["Silver", "2", "crossings"]
}

test "Undo doesn't put an erased run over a newer one that this tab hasn't heard of" {
  (newer, shown) = each(
    (Bookmark { plan: [between((1, 0), (2, 0))] }, "SALT ROLE MOPE"),
    (Bookmark { was_guided: true }, "SALT MOLE ROPE"),
    (Bookmark { entered: :championship(1), plan: [between((1, 1), (2, 1))] }, "MALT SOLE ROPE"),
  )
  tab = open_tab("/")
  trade(tab, (0, 0), (1, 0))
  tab.click("Start over")
  tab.store(:local, bookmark_key, json.encode(Logbook { begun: [newer] }), is_heard: false)
  tab.click("Undo")
  expect slabs(tab) == shown
  expect stored_logbook(tab).bookmark(newer.entered) == newer
}

test "Undo brings back the run that was really erased, though this tab hadn't heard of it" {
  tab = open_tab("/")
  trade(tab, (0, 0), (1, 0))
  helped = Bookmark { plan: [between((0, 0), (1, 0))], was_guided: true }
  tab.store(:local, bookmark_key, json.encode(Logbook { begun: [helped] }), is_heard: false)
  tab.click("Start over")
  tab.click("Undo")
  trade(tab, (1, 0), (2, 2))
  expect tab.has_text(css(".medal"), "Silver")
}

test "a hidden tab's offer ends at another tab's crossing, even if that's taken back" {
  (idle, busy) = (open_tab("/"), open_tab("/"))
  trade(idle, (0, 0), (1, 0))
  idle.click("Start over")
  idle.hide()
  trade(busy, (1, 1), (2, 1))
  busy.click(each("Undo", "Start over"))
  idle.show()
  expect idle.is_disabled("Undo")
}

test "a replay goes on showing a run that another tab has started over" {
  (watcher, other) = (open_tab("/"), open_tab("/"))
  win_first_round(watcher)
  for label in ["Slow replay", "Pause"] { watcher.click(label) }
  other.click("Start over")
  expect watcher.texts(css(".caption")) == ["Replay · crossing 1 of 2"]
  watcher.click("Back to live")
  expect slabs(watcher) == "SALT MOLE ROPE" and score(watcher) == ["0", "2"]
  expect watcher.is_disabled("Undo")
  other.click("Undo")
  expect verdict(watcher) == "Gold! Home in 2 crossings, which equals the record."
}

type Move = cross | undo | ask_guide | start_over | change_round | reload
data Turn { is_second_tab: Bool, move: Move }
type Turns = List<Turn> where it.size <= 10

// The first two rounds each have a crossing that can be made over and over without winning.
const to_and_fro: List<List<Text>> = [
  ["escape", "1", "2", "c"],
  ["escape", "2", "left", "3", "left", "c"],
]

test "each round has one run, in every tab, which only play in that round changes" (turns: Turns) {
  set_time_limit(120s)
  tabs = [open_tab("/"), open_tab("/")]
  var showing = [0, 0], crossings = [0, 0], had_help = [false, false]

  // The crossings and the help that each tab's Undo would bring back.
  var offers: List<(Int, Bool)?> = [none, none]
  for turn in turns {
    which = if turn.is_second_tab { 1 } else { 0 }
    (tab, round) = (tabs[which], showing[which])
    match turn.move {
      :cross => {
        for key in to_and_fro[round] { tab.press(key) }
        crossings[round] += 1
      }
      :undo => {
        tab.press("u")
        (crossings[round], had_help[round]) =
          offers[which] else (max(crossings[round] - 1, 0), had_help[round])
      }
      :ask_guide => {
        tab.press("g")
        had_help[round] = true
      }
      :start_over => {
        tab.click("Start over")
        if crossings[round] > 0 { offers[which] = (crossings[round], had_help[round]) }
        crossings[round] = 0
        had_help[round] = false
      }
      :change_round => {
        offers[which] = none
        showing[which] = 1 - round
        open_round(tab, showing[which] + 1)
      }
      :reload => {
        tab.reload()
        offers[which] = none
        showing[which] = if tab.has_text(css("#fixture"), "Round 1 of") { 0 } else { 1 }
      }
    }

    for i, shown in showing {
      expect tabs[i].texts(css("#crossings")) == ["{crossings[shown]}"]
      if crossings[shown] > 0 or had_help[shown] { offers[i] = none }
      expect tabs[i].is_enabled("Undo") == (crossings[shown] > 0 or offers[i] is not none)
    }
  }

  // Only a medal shows whether the guide's help was remembered.
  open_round(tabs[0], 1)
  for _ in 0..crossings[0] { tabs[0].press("u") }
  tabs[0].press("escape")
  win_first_round(tabs[0])
  expect tabs[0].has_text(css(".medal"), if had_help[0] { "Silver" } else { "Gold" })
}
