import test_tabs { BrowserTab, css, open_blank_tab, open_tab, role }
import ./helpers {
  between, bookmark_key, cross_to, first_round, gold_sand_tent, notice, open_round, salt_salt_mole,
  score, set_a_round, slabs, stored_logbook, trade, warns_of_saving, win_first_round,
}

with test_tabs

test "a reload resumes the run, and remembers that the guide helped" {
  tab = open_tab("/")
  trade(tab, (0, 0), (1, 0))
  tab.click("Ask the guide")
  tab.reload()
  expect slabs(tab) == "MALT SOLE ROPE"
  trade(tab, (1, 0), (2, 2))
  tab.reload()
  expect tab.has_text(css(".medal"), "Silver")
}

test "a reload doesn't bring back what was undone" {
  tab = open_tab("/")
  trade(tab, (0, 0), (1, 0))
  tab.click(each("Undo", "Start over"))
  tab.reload()
  expect slabs(tab) == "SALT MOLE ROPE"
}

test "a wild card is the same after a reload" {
  tab = open_tab("/")
  tab.click("Rounds")
  tab.click("Draw 4 caravans")
  teams = tab.texts(css(".strip li b"))
  tab.reload()
  expect tab.texts(css(".strip li b")) == teams and teams.size == 4
}

test "medals that are won in two tabs at once are both kept" {
  (first, second) = (open_tab("/"), open_tab("/"))
  open_round(second, 2)
  trade(second, (1, 1), (2, 1))
  win_first_round(first)
  trade(second, (1, 2), (2, 0))
  trade(second, (0, 3), (1, 2))
  first.reload()
  first.click("Rounds")
  expect first.is_visible("2 of 12 rounds won, 2 with gold")
}

test "a saved crossing that isn't allowed is dropped" {
  forged = each(between((0, 1), (2, 0)), between((0, 0), (3, 0)))
  tab = open_tab("/")
  tab.store(:local, bookmark_key, json.encode(Bookmark { plan: [between((0, 0), (1, 0)), forged] }))

  tab.reload()
  expect slabs(tab) == "MALT SOLE ROPE" and tab.texts(css("#crossings")) == ["1"]
}

test "a save of a round that doesn't exist gives the first round" {
  tab = open_tab("/")
  tab.store(
    :local,
    bookmark_key,
    json.encode(Bookmark { entered: :championship(11) }).replace("11", "12"),
  )
  tab.reload()
  expect slabs(tab) == "SALT MOLE ROPE"
}

test "a look at another round doesn't cost the run that was under way" {
  tab = open_tab("/")
  trade(tab, (0, 0), (1, 0))
  open_round(tab, 2)
  open_round(tab, 1)
  expect slabs(tab) == "MALT SOLE ROPE"
}

test "a tab that was left open doesn't erase the run that another tab saved" {
  (idle, busy) = (open_tab("/"), open_tab("/"))
  open_round(busy, 2)
  trade(busy, (1, 1), (2, 1))
  busy.close()
  open_round(idle, 2)
  idle.reload()
  expect slabs(idle) == "BEAD TILE RACE"
}

test "the guide's help in one tab counts in another" {
  (first, second) = (open_tab("/"), open_tab("/"))
  second.click("Ask the guide")
  win_first_round(first)
  expect first.has_text(css(".medal"), "Silver")
}

test "a wild card that was begun can be gone back to, until it's been won" {
  tab = open_tab("/")
  for _ in 0..2 {
    tab.click("Rounds")
    expect tab.count(css(".unfinished")) == 0
    tab.click("Draw 3 caravans")
  }

  for key in ["g", "c"] { tab.press(key) }
  (venue, left_as) = (tab.texts(css("#fixture"))[0].replace("Wild card · ", ""), slabs(tab))
  open_round(tab, 12)
  tab.reload()
  tab.click("Rounds")
  tab.click("Back to {venue}")
  expect slabs(tab) == left_as and tab.texts(css("#crossings")) == ["1"]

  for key in ["g", "c", "g", "c", "g", "c", "g", "c"] { tab.press(key) }
  tab.click("Next round")
  tab.click("Rounds")
  expect tab.count(css(".unfinished")) == 0
}

test "a run that was saved as a lone bookmark is resumed, and kept" {
  tab = open_tab("/")
  tab.store(:local, bookmark_key, json.encode(Bookmark {
    entered: :championship(1),
    plan: [between((1, 1), (2, 1))],
  }))

  tab.reload()
  expect slabs(tab) == "BEAD TILE RACE"
  open_round(tab, 1)
  tab.reload()
  open_round(tab, 2)
  expect slabs(tab) == "BEAD TILE RACE"
}

test "a hidden tab keeps its picks through play in another round, but not through a win in its own" {
  (idle, busy) = (open_tab("/"), open_tab("/"))
  idle.press("g")
  idle.hide()
  open_round(busy, 2)
  trade(busy, (1, 1), (2, 1))
  idle.show()
  expect idle.is_enabled("Cross")

  idle.hide()
  open_round(busy, 1)
  win_first_round(busy)
  idle.show()
  idle.press("c")
  expect idle.texts(css(".medal text")) == ["Silver", "2", "crossings"]
}

test "another tab's save doesn't take back a crossing that couldn't be saved" {
  (first, second) = (open_tab("/"), open_tab("/"))
  first.set_storage_full(true)
  trade(first, (0, 0), (1, 0))
  first.set_storage_full(false)
  open_round(second, 2)
  expect slabs(first) == "MALT SOLE ROPE"
}

test "a medal that couldn't be saved at first is saved with the next round" {
  tab = open_tab("/")
  tab.set_storage_full(true)
  win_first_round(tab)
  tab.set_storage_full(false)
  open_round(tab, 2)
  tab.reload()
  tab.click("Rounds")
  expect tab.is_visible("1 of 12 rounds won, 1 with gold")
}

test "once there's room again, any move saves all that the page shows, beside another tab's save" {
  set_time_limit(120s)
  (tab, other) = (open_tab("/"), open_tab("/"))
  open_round(other, 2)
  tab.set_storage_full(true)
  win_first_round(tab)
  if each(false, true) { tab.press("u") }
  tab.set_storage_full(false)

  other_wins = each(false, true)
  if other_wins {
    for key in ["g", "c", "g", "c", "g", "c"] { other.press(key) }
  }

  move = each("Undo", "Start over", "Rounds")
  if move == "Rounds" { open_round(tab, 3) } else { tab.click(move) }

  expect not warns_of_saving(tab) and other.is_visible("Next round") == other_wins
  saved = slabs(tab)
  tab.reload()
  expect slabs(tab) == saved
  tab.click("Rounds")
  expect tab.texts(css(".won")).join(" ") == if other_wins { "Gold Silver" } else { "Gold" }
}

const reload_warning = "Your moves couldn't be saved. Reload to save again."

test "if both tabs have moved in one round, the saved run stands and the other tab says to reload" {
  (tab, other) = (open_tab("/"), open_tab("/"))
  tab.set_storage_full(true)
  cross_to(tab, "MALT SOLE ROPE")
  expect tab.texts(role(:alert)) == ["Your moves couldn't be saved."]
  tab.set_storage_full(false)
  cross_to(other, "SALT ROLE MOPE")
  expect slabs(tab) == "MALT SOLE ROPE" and tab.texts(role(:alert)) == [reload_warning]

  cross_to(tab, "MALT POLE ROSE")
  expect slabs(other) == "SALT ROLE MOPE" and tab.texts(role(:alert)) == [reload_warning]
  tab.reload()
  expect slabs(tab) == "SALT ROLE MOPE" and not warns_of_saving(tab)
  tab.click("Rounds")
  expect tab.texts(css(".won")) == ["Gold"]
}

test "the guide's help in one tab doesn't clash with a crossing in another" {
  (tab, other) = (open_tab("/"), open_tab("/"))
  is_help_refused = each(false, true)
  tab.set_storage_full(true)
  if is_help_refused { tab.press("g") } else { cross_to(tab, "MALT SOLE ROPE") }
  tab.set_storage_full(false)
  if is_help_refused { cross_to(other, "MALT SOLE ROPE") } else { other.press("g") }

  cross_to(tab, "MALT POLE ROSE")
  expect not warns_of_saving(tab)
  expect other.has_text(css(".medal"), if is_help_refused { "Gold" } else { "Silver" })
}

test "a tab that was left open doesn't save over what a later build has saved" {
  later = each(`{"stet_version":2,"streak":3}`, `{"stet_version":3}`)
  tab = open_tab("/")
  tab.store(:local, bookmark_key, later)
  cross_to(tab, "MALT SOLE ROPE")
  expect tab.texts(role(:alert)) == [reload_warning]
  expect tab.stored(:local, bookmark_key) == later
}

test "a save that can't be read is set aside before it's replaced" {
  tab = open_blank_tab()
  tab.store(:local, bookmark_key, "banana")
  tab.visit("/")
  win_first_round(tab)
  tab.reload()
  expect score(tab) == ["2", "2"] and tab.stored(:local, "{bookmark_key}.unread") == "banana"
}

test "a removal that was refused is made later, unless another tab has played that friendly since" {
  other = open_tab(gold_sand_tent)
  tab = open_tab(first_round)
  tab.set_storage_full(true)
  for label in ["Rounds", "Remove GOLD SAND TENT to SOLD TANG DENT", "Remove", "Close"] {
    tab.click(label)
  }

  expect warns_of_saving(tab)
  tab.set_storage_full(false)
  plays_on = each(false, true)
  if plays_on { cross_to(other, "TOLD SAND GENT") } else { open_round(other, 2) }
  cross_to(tab, "MALT SOLE ROPE")
  tab.reload()
  tab.click("Rounds")
  expect slabs(tab) == "MALT SOLE ROPE"
  expect tab.count(css(".friendly")) == if plays_on { 1 } else { 0 }
}

test "of a rival that was refused and one that another tab has saved, the shorter is kept" {
  link = "{first_round}&run="
  (refused, taken) = each(("1121-2133", "1323-1121-2133"), ("1323-1121-2133", "1121-2133"))
  tab = open_tab("{gold_sand_tent}&run=1131-2431-1121")
  tab.set_storage_full(true)
  tab.visit(link + refused)
  expect warns_of_saving(tab)
  tab.set_storage_full(false)
  other = open_tab(link + taken)
  cross_to(tab, "MALT SOLE ROPE")
  expect not warns_of_saving(tab) and score(other) == ["1", "2", "2"]
  other.visit(gold_sand_tent)
  expect score(other) == ["0", "3", "3"]
}

// The round and its run, and then the medals and the friendlies.
fn progress(tab: BrowserTab) -> List<Text> {
  tab.click("Rounds")
  shown = [slabs(tab)] + tab.texts(css("#fixture, .strip dd, #verdict, .won, .friendly b"))
  tab.click("Close")
  shown
}

fn expect_saved_or_warning(tab: BrowserTab) {
  if warns_of_saving(tab) { return }
  fresh = open_tab("/")
  expect progress(fresh) == progress(tab)
  fresh.close()
}

test "after a refused save and another tab's, no move is lost without a word" {
  set_time_limit(120s)
  (tab, other) = (open_tab("/"), open_tab("/"))
  tab.set_storage_full(true)
  cross_to(tab, "MALT SOLE ROPE")
  expect warns_of_saving(tab)
  tab.set_storage_full(false)
  open_round(other, 5)

  cross_to(tab, "MALT POLE ROSE")
  expect_saved_or_warning(tab)
  tab.click("Next round")
  expect_saved_or_warning(tab)
  for words in ["BEAD TILE RACE", "BEAD TIRE LACE"] {
    cross_to(tab, words)
    expect_saved_or_warning(tab)
  }

  set_a_round(tab, "song tale moor")
  cross_to(tab, "TONG SALE MOOR")
  tab.click("Make these the orders")
  expect not warns_of_saving(tab)
  tab.reload()
  open_round(tab, 2)
  expect score(tab) == ["2", "3"]
  tab.click("Rounds")
  expect tab.texts(css("#round-1 .won, .friendly b")) == ["Gold", "SONG TALE MOOR → TONG SALE MOOR"]
}

// Each of these changes what's saved. After one crossing in round 1, `advance` wins a medal.
type Change = advance | take_back | next_door | link | set

fn make(tab: BrowserTab, change: Change) {
  match change {
    :advance => for key in ["g", "c"] { tab.press(key) }
    :take_back => tab.press("u")
    :next_door => open_round(tab, 2)
    :link => tab.visit("{gold_sand_tent}&run=1131-2431-1121")
    :set => {
      set_a_round(tab, "salt mole dune")
      for key in ["1", "2", "c"] { tab.press(key) }
      tab.click("Make these the orders")
    }
  }
}

fn run_shown(tab: BrowserTab) -> List<Text> {
  [slabs(tab)] + tab.texts(css("#fixture, #crossings, #verdict"))
}

test "whatever was refused, each move is saved or warned of, and another tab's save stands" {
  set_time_limit(120s)
  (tab, other) = (open_tab("/"), open_tab("/"))
  cross_to(tab, "MALT SOLE ROPE")
  tab.set_storage_full(true)
  make(tab, Change.all[each(0..Change.all.size)])
  expect warns_of_saving(tab)
  tab.set_storage_full(false)

  make(other, Change.all[each(0..Change.all.size)])
  theirs = run_shown(other)
  plays_on_from_theirs = run_shown(tab) == theirs
  make(tab, each(Change.advance, :next_door))
  expect_saved_or_warning(tab)
  expect plays_on_from_theirs or run_shown(other) == theirs
}

test "the warning can't be dismissed, and goes once everything is saved" {
  tab = open_tab("/")
  tab.set_storage_full(true)
  cross_to(tab, "MALT SOLE ROPE")
  expect warns_of_saving(tab) and tab.count(role(:button, "Dismiss")) == 0
  tab.set_storage_full(false)
  cross_to(tab, "MALT POLE ROSE")
  expect not warns_of_saving(tab)
  tab.reload()
  expect tab.texts(css(".medal text")) == ["Gold", "2", "crossings"]
}

test "Undo doesn't put an erased run over a newer one that this tab hasn't heard of" {
  (newer, shown) = each(
    (Bookmark { plan: [between((1, 0), (2, 0))] }, "SALT ROLE MOPE"),
    (Bookmark { was_guided: true }, "SALT MOLE ROPE"),
    (Bookmark { entered: :championship(1), plan: [between((1, 1), (2, 1))] }, "MALT SOLE ROPE"),
  )
  tab = open_tab("/")
  trade(tab, (0, 0), (1, 0))
  tab.click("Start over")
  tab.store(:local, bookmark_key, json.encode(Logbook { begun: [newer] }), is_heard: false)
  tab.click("Undo")
  expect slabs(tab) == shown
  expect stored_logbook(tab).bookmark(newer.entered) == newer
}

test "Undo brings back the run that was really erased, though this tab hadn't heard of it" {
  tab = open_tab("/")
  trade(tab, (0, 0), (1, 0))
  helped = Bookmark { plan: [between((0, 0), (1, 0))], was_guided: true }
  tab.store(:local, bookmark_key, json.encode(Logbook { begun: [helped] }), is_heard: false)
  tab.click("Start over")
  tab.click("Undo")
  trade(tab, (1, 0), (2, 2))
  expect tab.has_text(css(".medal"), "Silver")
}

test "a hidden tab's offer ends at another tab's crossing, even if that's taken back" {
  (idle, busy) = (open_tab("/"), open_tab("/"))
  trade(idle, (0, 0), (1, 0))
  idle.click("Start over")
  idle.hide()
  trade(busy, (1, 1), (2, 1))
  busy.click(each("Undo", "Start over"))
  idle.show()
  expect idle.is_disabled("Undo")
}

test "a run that couldn't be saved can still be brought back" {
  (tab, other) = (open_tab("/"), open_tab("/"))
  tab.set_storage_full(true)
  trade(tab, (0, 0), (1, 0))
  if each(false, true) {
    tab.set_storage_full(false)
    open_round(other, 2)
  }

  tab.click("Start over")
  expect slabs(tab) == "SALT MOLE ROPE"
  tab.click("Undo")
  expect slabs(tab) == "MALT SOLE ROPE"
}

type Move = cross | undo | ask_guide | start_over | change_round | reload
data Turn { is_second_tab: Bool, move: Move }
type Turns = List<Turn> where it.size <= 10

// The first two rounds each have a crossing that can be made over and over without winning.
const to_and_fro: List<List<Text>> = [
  ["escape", "1", "2", "c"],
  ["escape", "2", "left", "3", "left", "c"],
]

test "each round has one run, in every tab, which only play in that round changes" (turns: Turns) {
  set_time_limit(120s)
  tabs = [open_tab("/"), open_tab("/")]
  var showing = [0, 0], crossings = [0, 0], had_help = [false, false]

  // The crossings and the help that each tab's Undo would bring back.
  var offers: List<(Int, Bool)?> = [none, none]
  for turn in turns {
    which = if turn.is_second_tab { 1 } else { 0 }
    (tab, round) = (tabs[which], showing[which])
    match turn.move {
      :cross => {
        for key in to_and_fro[round] { tab.press(key) }
        crossings[round] += 1
      }
      :undo => {
        tab.press("u")
        (crossings[round], had_help[round]) =
          offers[which] else (max(crossings[round] - 1, 0), had_help[round])
      }
      :ask_guide => {
        tab.press("g")
        had_help[round] = true
      }
      :start_over => {
        tab.click("Start over")
        if crossings[round] > 0 { offers[which] = (crossings[round], had_help[round]) }
        crossings[round] = 0
        had_help[round] = false
      }
      :change_round => {
        offers[which] = none
        showing[which] = 1 - round
        open_round(tab, showing[which] + 1)
      }
      :reload => {
        tab.reload()
        offers[which] = none
        showing[which] = if tab.has_text(css("#fixture"), "Round 1 of") { 0 } else { 1 }
      }
    }

    for i, shown in showing {
      expect tabs[i].texts(css("#crossings")) == ["{crossings[shown]}"]
      if crossings[shown] > 0 or had_help[shown] { offers[i] = none }
      expect tabs[i].is_enabled("Undo") == (crossings[shown] > 0 or offers[i] is not none)
    }
  }

  // Only a medal shows whether the guide's help was remembered.
  open_round(tabs[0], 1)
  for _ in 0..crossings[0] { tabs[0].press("u") }
  tabs[0].press("escape")
  win_first_round(tabs[0])
  expect tabs[0].has_text(css(".medal"), if had_help[0] { "Silver" } else { "Gold" })
}

test "saves from before there were friendlies still open, and a link leaves them whole" {
  tab = open_tab("/")
  tab.store(
    :local,
    bookmark_key,
    `{"stet_version":2,"last_played":{"championship":1},"begun":[{"entered":{"championship":1},"plan":[{"first":{"caravan":1,"place":1},"second":{"caravan":2,"place":1}}],"was_guided":true}]}`,
  )
  tab.store(:local, "dunes.cabinet", `{"best":{"The Salt Mine Gate":"gold"}}`)
  tab.reload()
  expect slabs(tab) == "BEAD TILE RACE"
  tab.visit("{salt_salt_mole}&run=2131")
  tab.click("Rounds")
  expect tab.is_visible("1 of 12 rounds won, 1 with gold")
  tab.click(css("#round-2"))
  expect slabs(tab) == "BEAD TILE RACE"
}

// A friendly's medal is saved under its words, and the check of saved types can't see how.
test "a friendly's medal is found under the name that it has been saved by" {
  tab = open_tab(salt_salt_mole)
  tab.store(:local, "dunes.cabinet", `{"best":{"SALT SALT MOLE to SALT MALT SOLE":"silver"}}`)
  tab.click("Rounds")
  expect tab.texts(css(".friendly .won")) == ["Silver"]
}

test "a wild card that was begun with the first edition resumes, and may take a new short cut" {
  tab = open_tab("/")
  tab.store(
    :local,
    bookmark_key,
    `{"stet_version":2,"last_played":{"wild_card":[14893,3]},"begun":[{"entered":{"wild_card":[14893,3]},"plan":[{"first":{"caravan":1,"place":0},"second":{"caravan":2,"place":0}}],"was_guided":false}],"friendlies":[]}`,
  )
  tab.reload()
  expect slabs(tab) == "LOON LATE ROSE" and score(tab) == ["1", "2"]
  open_round(tab, 1)
  tab.click("Rounds")
  tab.click("Back to Uncharted Dune 3-14893")
  tab.click("Undo")
  for words in ["LOON SATE LORE", "SOON LATE LORE"] { cross_to(tab, words) }
  expect tab.texts(css(".medal text")) == ["Gold", "2", "crossings"]
}

// The last build with the first edition saved these. SEAR HATE GIVE has a gold run, a rival and a
// record of 5. COOS LOVE MATH BEAN has that record too, and a crossing that the guide lined up.
fn open_with_early_friendlies(address: Str) -> BrowserTab {
  tab = open_blank_tab()
  tab.store(
    :local,
    bookmark_key,
    `{"stet_version":2,"last_played":{"friendly":{"start":{"letters":"Q09PU0xPVkVNQVRIQkVBTg=="},"orders":{"letters":"Qk9PVENPVkVNQVNITEVBTg=="},"record":5}},"begun":[{"entered":{"friendly":{"start":{"letters":"U0VBUkhBVEVHSVZF"},"orders":{"letters":"R0VBUlNJVEVIQVZF"},"record":5}},"plan":[{"first":{"caravan":0,"place":3},"second":{"caravan":1,"place":2}},{"first":{"caravan":1,"place":1},"second":{"caravan":2,"place":1}},{"first":{"caravan":0,"place":0},"second":{"caravan":1,"place":0}},{"first":{"caravan":0,"place":3},"second":{"caravan":1,"place":2}},{"first":{"caravan":0,"place":0},"second":{"caravan":2,"place":0}}],"was_guided":false},{"entered":{"friendly":{"start":{"letters":"Q09PU0xPVkVNQVRIQkVBTg=="},"orders":{"letters":"Qk9PVENPVkVNQVNITEVBTg=="},"record":5}},"plan":[{"first":{"caravan":2,"place":0},"second":{"caravan":3,"place":0}}],"was_guided":true}],"friendlies":[{"start":{"letters":"U0VBUkhBVEVHSVZF"},"orders":{"letters":"R0VBUlNJVEVIQVZF"},"record":5},{"start":{"letters":"R09MRFNBTkRURU5U"},"orders":{"letters":"U09MRFRBTkdERU5U"},"record":3},{"start":{"letters":"Q09PU0xPVkVNQVRIQkVBTg=="},"orders":{"letters":"Qk9PVENPVkVNQVNITEVBTg=="},"record":5}]}`,
  )
  tab.store(:local, "dunes.cabinet", `{"best":{"SEAR HATE GIVE to GEAR SITE HAVE":"gold"}}`)
  tab.store(
    :local,
    "dunes.rivals",
    `{"challenges":[{"entered":{"friendly":{"start":{"letters":"U0VBUkhBVEVHSVZF"},"orders":{"letters":"R0VBUlNJVEVIQVZF"},"record":5}},"crossings":"1423-2232-1121-1423-1131"}]}`,
  )
  tab.visit(address)
  tab
}

test "a friendly that a new word makes shorter resumes with its run and its help" {
  tab = open_with_early_friendlies("/")
  expect slabs(tab) == "COOS LOVE BATH MEAN" and score(tab) == ["1", "3"] and notice(tab) == ""
  tab.click("Undo")
  for words in ["COOT LOVE MASH BEAN", "LOOT COVE MASH BEAN", "BOOT COVE MASH LEAN"] {
    cross_to(tab, words)
    tab.reload()
  }

  expect tab.texts(css(".medal text")) == ["Silver", "3", "crossings"]
}

test "an early friendly is listed once, in its place, and has its true record, medal and rival" {
  is_linked = each(false, true)
  tab = open_with_early_friendlies(
    if is_linked { "/?from=SEAR-HATE-GIVE&to=GEAR-SITE-HAVE" } else { "/" }
  )
  tab.click("Rounds")
  expect tab.texts(css(".friendly b")).map(title => title.first_bytes(4)).join(" ")
    == "COOS GOLD SEAR"
  expect tab.texts(css(".friendly small, .won")) == ["record 3", "record 3", "record 3", "Gold"]
  tab.click(
    if is_linked { css("dialog header button") } else { css(".friendly:last-child .round") }
  )
  expect score(tab) == ["5", "3", "5"] and notice(tab) == ""
  expect tab.texts(css(".medal text")) == ["Silver", "5", "crossings"]
}

test "an early friendly is removed with its run, its medal and its rival" {
  tab = open_with_early_friendlies("/")
  for label in ["Rounds", "Remove SEAR HATE GIVE to GEAR SITE HAVE", "Remove"] { tab.click(label) }
  tab.visit("/?from=SEAR-HATE-GIVE&to=GEAR-SITE-HAVE")
  expect score(tab) == ["0", "3"]
  tab.click("Rounds")
  expect tab.count(css(".friendly")) == 3 and tab.count(css(".won")) == 0
}

test "two tabs that opened the same early save share that friendly's run" {
  (first, second) = (open_with_early_friendlies("/"), open_tab("/"))
  cross_to(first, "COOS MOVE BATH LEAN")
  cross_to(second, "MOOS COVE BATH LEAN")
  expect score(first) == ["3", "3"] and score(second) == ["3", "3"]
}
