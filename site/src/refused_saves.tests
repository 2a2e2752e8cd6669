// Saves that the browser refuses, and what becomes of those moves once another tab has saved.
import test_tabs { BrowserTab, css, open_blank_tab, open_tab, role }
import ./helpers {
  bookmark_key, cross_to, first_round, gold_sand_tent, open_round, score, set_a_round, slabs, trade,
  warns_of_saving, win_first_round,
}

with test_tabs

test "the warning can't be dismissed, and goes once everything is saved" {
  tab = open_tab("/")
  tab.set_storage_full(true)
  cross_to(tab, "MALT SOLE ROPE")
  expect warns_of_saving(tab) and tab.count(role(:button, "Dismiss")) == 0
  tab.set_storage_full(false)
  cross_to(tab, "MALT POLE ROSE")
  expect not warns_of_saving(tab)
  tab.reload()
  expect tab.texts(css(".medal text")) == ["Gold", "2", "crossings"]
}

test "a medal that couldn't be saved at first is saved with the next round" {
  tab = open_tab("/")
  tab.set_storage_full(true)
  win_first_round(tab)
  tab.set_storage_full(false)
  open_round(tab, 2)
  tab.reload()
  tab.click("Rounds")
  expect tab.is_visible("1 of 12 rounds won, 1 with gold")
}

test "a rival that couldn't be saved at first is saved with the next move" {
  tab = open_blank_tab()
  tab.set_storage_full(true)
  tab.visit("{gold_sand_tent}&run=2333-1131-2333-2431-1121")
  tab.set_storage_full(false)
  cross_to(tab, "TOLD SAND GENT")
  tab.reload()
  expect score(tab) == ["1", "3", "5"]
}

test "a run that couldn't be saved can still be brought back" {
  (tab, other) = (open_tab("/"), open_tab("/"))
  tab.set_storage_full(true)
  trade(tab, (0, 0), (1, 0))
  if each(false, true) {
    tab.set_storage_full(false)
    open_round(other, 2)
  }

  tab.click("Start over")
  expect slabs(tab) == "SALT MOLE ROPE"
  tab.click("Undo")
  expect slabs(tab) == "MALT SOLE ROPE"
}

test "another tab's save doesn't take back a crossing that couldn't be saved" {
  (first, second) = (open_tab("/"), open_tab("/"))
  first.set_storage_full(true)
  trade(first, (0, 0), (1, 0))
  first.set_storage_full(false)
  open_round(second, 2)
  expect slabs(first) == "MALT SOLE ROPE"
}

test "once there's room again, any move saves all that the page shows, beside another tab's save" {
  set_time_limit(120s)
  (tab, other) = (open_tab("/"), open_tab("/"))
  open_round(other, 2)
  tab.set_storage_full(true)
  win_first_round(tab)
  if each(false, true) { tab.press("u") }
  tab.set_storage_full(false)

  other_wins = each(false, true)
  if other_wins {
    for key in ["g", "c", "g", "c", "g", "c"] { other.press(key) }
  }

  move = each("Undo", "Start over", "Rounds")
  if move == "Rounds" { open_round(tab, 3) } else { tab.click(move) }

  expect not warns_of_saving(tab) and other.is_visible("Next round") == other_wins
  saved = slabs(tab)
  tab.reload()
  expect slabs(tab) == saved
  tab.click("Rounds")
  expect tab.texts(css(".won")).join(" ") == if other_wins { "Gold Silver" } else { "Gold" }
}

const reload_warning = "Your moves couldn't be saved. Reload to save again."

test "if both tabs have moved in one round, the saved run stands and the other tab says to reload" {
  (tab, other) = (open_tab("/"), open_tab("/"))
  tab.set_storage_full(true)
  cross_to(tab, "MALT SOLE ROPE")
  expect tab.texts(role(:alert)) == ["Your moves couldn't be saved."]
  tab.set_storage_full(false)
  cross_to(other, "SALT ROLE MOPE")
  expect slabs(tab) == "MALT SOLE ROPE" and tab.texts(role(:alert)) == [reload_warning]

  cross_to(tab, "MALT POLE ROSE")
  expect slabs(other) == "SALT ROLE MOPE" and tab.texts(role(:alert)) == [reload_warning]
  tab.reload()
  expect slabs(tab) == "SALT ROLE MOPE" and not warns_of_saving(tab)
  tab.click("Rounds")
  expect tab.texts(css(".won")) == ["Gold"]
}

test "the guide's help in one tab doesn't clash with a crossing in another" {
  (tab, other) = (open_tab("/"), open_tab("/"))
  is_help_refused = each(false, true)
  tab.set_storage_full(true)
  if is_help_refused { tab.press("g") } else { cross_to(tab, "MALT SOLE ROPE") }
  tab.set_storage_full(false)
  if is_help_refused { cross_to(other, "MALT SOLE ROPE") } else { other.press("g") }

  cross_to(tab, "MALT POLE ROSE")
  expect not warns_of_saving(tab)
  expect other.has_text(css(".medal"), if is_help_refused { "Gold" } else { "Silver" })
}

test "a tab that was left open doesn't save over what a later build has saved" {
  later = each(`{"stet_version":2,"streak":3}`, `{"stet_version":3}`)
  tab = open_tab("/")
  tab.store(:local, bookmark_key, later)
  cross_to(tab, "MALT SOLE ROPE")
  expect tab.texts(role(:alert)) == [reload_warning]
  expect tab.stored(:local, bookmark_key) == later
}

test "a removal that was refused is made later, unless another tab has played that friendly since" {
  other = open_tab(gold_sand_tent)
  tab = open_tab(first_round)
  tab.set_storage_full(true)
  for label in ["Rounds", "Remove GOLD SAND TENT to SOLD TANG DENT", "Remove", "Close"] {
    tab.click(label)
  }

  expect warns_of_saving(tab)
  tab.set_storage_full(false)
  plays_on = each(false, true)
  if plays_on { cross_to(other, "TOLD SAND GENT") } else { open_round(other, 2) }
  cross_to(tab, "MALT SOLE ROPE")
  tab.reload()
  tab.click("Rounds")
  expect slabs(tab) == "MALT SOLE ROPE"
  expect tab.count(css(".friendly")) == if plays_on { 1 } else { 0 }
}

test "of a rival that was refused and one that another tab has saved, the shorter is kept" {
  link = "{first_round}&run="
  (refused, taken) = each(("1121-2133", "1323-1121-2133"), ("1323-1121-2133", "1121-2133"))
  tab = open_tab("{gold_sand_tent}&run=1131-2431-1121")
  tab.set_storage_full(true)
  tab.visit(link + refused)
  expect warns_of_saving(tab)
  tab.set_storage_full(false)
  other = open_tab(link + taken)
  cross_to(tab, "MALT SOLE ROPE")
  expect not warns_of_saving(tab) and score(other) == ["1", "2", "2"]
  other.visit(gold_sand_tent)
  expect score(other) == ["0", "3", "3"]
}

// The round and its run, and then the medals and the friendlies.
fn progress(tab: BrowserTab) -> List<Text> {
  tab.click("Rounds")
  shown = [slabs(tab)] + tab.texts(css("#fixture, .strip dd, #verdict, .won, .friendly b"))
  tab.click("Close")
  shown
}

fn expect_saved_or_warning(tab: BrowserTab) {
  if warns_of_saving(tab) { return }
  fresh = open_tab("/")
  expect progress(fresh) == progress(tab)
  fresh.close()
}

test "after a refused save and another tab's, no move is lost without a word" {
  set_time_limit(120s)
  (tab, other) = (open_tab("/"), open_tab("/"))
  tab.set_storage_full(true)
  cross_to(tab, "MALT SOLE ROPE")
  expect warns_of_saving(tab)
  tab.set_storage_full(false)
  open_round(other, 5)

  cross_to(tab, "MALT POLE ROSE")
  expect_saved_or_warning(tab)
  tab.click("Next round")
  expect_saved_or_warning(tab)
  for words in ["BEAD TILE RACE", "BEAD TIRE LACE"] {
    cross_to(tab, words)
    expect_saved_or_warning(tab)
  }

  set_a_round(tab, "song tale moor")
  cross_to(tab, "TONG SALE MOOR")
  tab.click("Make these the orders")
  expect not warns_of_saving(tab)
  tab.reload()
  open_round(tab, 2)
  expect score(tab) == ["2", "3"]
  tab.click("Rounds")
  expect tab.texts(css("#round-1 .won, .friendly b")) == ["Gold", "SONG TALE MOOR → TONG SALE MOOR"]
}

// Each of these changes what's saved. After one crossing in round 1, `advance` wins a medal.
type Change = advance | take_back | next_door | link | set

fn make(tab: BrowserTab, change: Change) {
  match change {
    :advance => for key in ["g", "c"] { tab.press(key) }
    :take_back => tab.press("u")
    :next_door => open_round(tab, 2)
    :link => tab.visit("{gold_sand_tent}&run=1131-2431-1121")
    :set => {
      set_a_round(tab, "salt mole dune")
      for key in ["1", "2", "c"] { tab.press(key) }
      tab.click("Make these the orders")
    }
  }
}

fn run_shown(tab: BrowserTab) -> List<Text> {
  [slabs(tab)] + tab.texts(css("#fixture, #crossings, #verdict"))
}

test "whatever was refused, each move is saved or warned of, and another tab's save stands" {
  set_time_limit(120s)
  (tab, other) = (open_tab("/"), open_tab("/"))
  cross_to(tab, "MALT SOLE ROPE")
  tab.set_storage_full(true)
  make(tab, Change.all[each(0..Change.all.size)])
  expect warns_of_saving(tab)
  tab.set_storage_full(false)

  make(other, Change.all[each(0..Change.all.size)])
  theirs = run_shown(other)
  plays_on_from_theirs = run_shown(tab) == theirs
  make(tab, each(Change.advance, :next_door))
  expect_saved_or_warning(tab)
  expect plays_on_from_theirs or run_shown(other) == theirs
}
