import json
import test_tabs { BrowserTab, css, open_blank_tab, open_tab }
import ./field { Field }
import ./friendly { Friendly }
import ./helpers {
  bookmark_key, cross_to, first_round, gold_sand_tent, notice, open_round, saved, score,
  set_a_round, slabs, trade, verdict, win_first_round,
}
import ./logbook { Logbook }

with test_tabs

test "a link in either case opens a friendly, which keeps its run and leads to a wild card" {
  tab = open_tab(
    each(
      "/?from=gold-sand-tent&to=sold-tang-dent",
      "/?TO=SOLD-TANG-DENT&FROM=GOLD-SAND-TENT",
      "/?from=%67old%2Dsand-tent&to=Sold-Tang-Dent&record=1#top",
    )
  )
  expect tab.texts(css("#fixture")) == ["Friendly · The Caravanserai"] and score(tab) == ["0", "3"]
  expect tab.texts(css(".strip li b")) == ["GOLD → SOLD", "SAND → TANG", "TENT → DENT"]
  expect tab.address() == "/" and notice(tab) == ""

  trade(tab, (0, 0), (2, 0))
  tab.reload()
  expect slabs(tab) == "TOLD SAND GENT"
  open_round(tab, 2)
  tab.visit(gold_sand_tent)
  expect slabs(tab) == "TOLD SAND GENT"

  for key in ["g", "c", "g", "c"] { tab.press(key) }
  expect tab.texts(css(".medal text")) == ["Silver", "3", "crossings"]
  tab.click("Next round")
  expect tab.has_text(css("#fixture"), "Wild card") and tab.count(css(".slab")) == 12
}

test "a link to a championship round opens that round, and a reload then opens the last played" {
  tab = open_tab("/")
  trade(tab, (0, 0), (1, 0))
  open_round(tab, 3)
  tab.visit(first_round)
  expect tab.has_text(css("#fixture"), "Round 1 of 12") and slabs(tab) == "MALT SOLE ROPE"
  open_round(tab, 2)
  tab.reload()
  expect tab.has_text(css("#fixture"), "Round 2 of 12")
}

test "the same words in another caravan order are another round" {
  tab = open_tab("/?from=MOLE-SALT-ROPE&to=POLE-MALT-ROSE")
  expect tab.has_text(css("#fixture"), "Friendly") and score(tab) == ["0", "2"]
}

test "a link doesn't cost a won run, in its own round or in the one last played" {
  tab = open_tab("/")
  win_first_round(tab)
  tab.visit(each(first_round, gold_sand_tent))
  if not tab.has_text(css("#fixture"), "Round 1 of") { open_round(tab, 1) }
  expect tab.texts(css(".medal text")) == ["Gold", "2", "crossings"]
}

const too_far = "It would take more than 8 crossings, if it can be won at all."

const refused_links: List<(Text, Text)> = [
  ("from=COLD-WARM-HAND&to=WARM-COLD-HAND", too_far),
  ("from=SALT-MOLE-ROPE&to=PALS-MOTE-ROLE", too_far),
  ("from=SALT-MOLE-ROPE&to=SALT-MOLE-ROPE", "The orders are the same as the starting words."),
  ("from=SALT-MOLE-ROPE&to=MALT-POLE-RISE", "don't have the same letters"),
  ("from=SALT-MOLE&to=MALT-SOLE", "three or four words, not 2."),
  ("from=SALT-MOLE-ROPE", "It needs both its starting words and its orders."),
  ("run=1121-2133", "It needs both its starting words and its orders."),
  ("from=SALT-MOLE-ROPE&to=RALT-MOLE-SOPE&run=1131", "“RALT” isn't on the word list."),
  ("from=SALT-MOLE-%FF%&to=", "isn't on the word list."),
]

test "a link whose round couldn't have been set is refused, and saves nothing" {
  set_time_limit(120s)
  tab = open_tab("/")
  open_round(tab, 11)
  trade(tab, (0, 3), (2, 0))
  before = saved(tab)
  for (query, reason) in refused_links {
    tab.visit("/?{query}")
    expect notice(tab).contains("That link was refused.") and notice(tab).contains(reason)
    expect slabs(tab) == "PALE WIND MAST HEAT" and score(tab) == ["1", "7"]
    expect saved(tab) == before
  }

  tab.reload()
  expect notice(tab) == ""
}

test "an address with some other query isn't a link" {
  tab = open_tab("/?campaign=dunes")
  expect notice(tab) == "" and saved(tab) == [] and tab.address() == "/?campaign=dunes"
}

test "a saved friendly whose record isn't true gives the first round" {
  (orders, record) = each(("SOLD TANG DENT", 2), ("SOLD TANG DENT", 4), ("SAND GOLD DUNE", 3))
  forged = Friendly { start: Field("GOLD SAND TENT"), orders: Field(orders), record }
  tab = open_blank_tab()
  tab.store(:local, bookmark_key, json.encode(Logbook {
    ..Logbook(),
    last_played: :friendly(forged),
  }))

  tab.visit("/")
  expect slabs(tab) == "SALT MOLE ROPE"
}

// Shares the round, and returns the link without its site.
fn share(tab: BrowserTab) -> Text {
  tab.click("Share")
  (site, some(query)) = (tab.copied() else "").cut_text("/?") else panic("no link was copied")
  expect site.starts_with("http") and site.split('/').list().size == 3
  "/?{query}"
}

test "Share copies a link to the round, which has the run only while that's won" {
  tab = open_tab("/?campaign=dunes#top")
  cross_to(tab, "MALT SOLE ROPE")
  expect share(tab) == first_round and tab.is_visible("Copied a link to this round.")
  cross_to(tab, "MALT POLE ROSE")
  expect share(tab) == "{first_round}&run=1121-2133"
  expect tab.is_visible("Copied a link to this round and your run.")
  tab.click("Undo")
  expect share(tab) == first_round
}

test "a wild card's link opens a friendly with its starts, orders and record" {
  tab = open_tab("/")
  tab.click("Rounds")
  tab.click("Draw 4 caravans")
  (start, strip) = (slabs(tab), tab.texts(css(".strip li b, .strip dd")))
  for key in ["g", "c"] { tab.press(key) }
  expect slabs(tab) != start

  friend = open_tab(share(tab), browser: "friend")
  expect friend.has_text(css("#fixture"), "Friendly") and slabs(friend) == start
  expect friend.texts(css(".strip li b, .strip dd")) == strip
}

type RefusingCopier {}

RefusingCopier is Copier {
  fn copy_text(self, text: Str) -> Copier.copy_text { :refused }
}

test "if the browser won't copy the link, it's shown" with Copier = RefusingCopier {} {
  tab = open_tab("/")
  tab.click("Share")
  expect tab.value(css("dialog textarea")).ends_with(first_round) and notice(tab) == ""
  expect tab.is_focused(css("dialog textarea"))
  tab.press("escape")
  expect tab.count(css("dialog")) == 0
}

const in_five = "&run=2333-1131-2333-2431-1121"

test "a won run's link gives a friend a rival, and neither a run nor a medal" {
  tab = open_tab("/")
  win_first_round(tab)
  friend = open_tab(share(tab), browser: "friend")
  expect friend.has_text(css("#fixture"), "Round 1 of 12") and score(friend) == ["0", "2", "2"]
  expect friend.count(css(".medal")) == 0 and not friend.is_visible("Watch their run")
  friend.click("Rounds")
  expect friend.is_visible("0 of 12 rounds won, 0 with gold")
  friend.click(css("#round-2"))
  friend.reload()
  expect friend.has_text(css("#fixture"), "Round 2 of 12") and score(friend) == ["0", "3"]
  open_round(friend, 1)
  expect score(friend) == ["0", "2", "2"]
}

test "the verdict compares a win with the shortest rival, whose run can then be watched" {
  set_time_limit(120s)
  tab = open_tab(gold_sand_tent + in_five)
  expect score(tab) == ["0", "3", "5"]
  for words in ["TOLD SAND GENT", "TOLD SANG DENT", "SOLD TANG DENT"] { cross_to(tab, words) }
  gold = "Gold! Home in 3 crossings, which equals the record."
  expect verdict(tab) == "{gold} You're 2 ahead of your rival."

  before = saved(tab)
  tab.click("Watch their run")
  expect tab.is_visible("Your rival's run · crossing 1 of 5")
  tab.type("Moment", "500")
  expect tab.count(css("li.play")) == 5 and score(tab) == ["5", "3", "5"]
  tab.click("Back to live")
  expect saved(tab) == before and verdict(tab).starts_with(gold)
  tab.click("Slow replay")
  expect tab.is_visible("Replay · crossing 1 of 3")

  for link_run in ["&run=1131-2431-1121", in_five, "", "&run=banana"] {
    tab.visit(gold_sand_tent + link_run)
    expect verdict(tab) == "{gold} You're level with your rival." and score(tab) == ["3", "3", "3"]
  }

  tab.click("Start over")
  expect score(tab) == ["0", "3", "3"] and not tab.is_visible("Watch their run")
}

test "a rival is compared by crossings alone, and isn't passed on in a link" {
  tab = open_tab("{first_round}&RUN=1121-2133")
  for key in ["g", "c", "g", "c"] { tab.press(key) }
  expect verdict(tab).ends_with("with the guide's help. You're level with your rival.")
  tab.click("Start over")
  expect share(tab) == first_round
  trade(tab, (1, 2), (0, 2))
  win_first_round(tab)
  expect verdict(tab).ends_with("You're 1 behind your rival.")
  expect share(tab) == "{first_round}&run=1323-1121-2133"
}

test "a run that isn't a win is dropped with a notice, and its round still opens" {
  crossings = each("1121", "1131-1121-2133", "1121-2133-2232", "1141", "banana", "")
  tab = open_tab("{first_round}&run={crossings}")
  expect tab.has_text(css("#fixture"), "Round 1 of 12") and score(tab) == ["0", "2"]
  expect notice(tab).contains("The run in that link was dropped")
}

test "a link in another tab brings its rival here, and leaves this tab's offer standing" {
  tab = open_tab("/")
  win_first_round(tab)
  tab.click("Start over")
  _ = open_tab("{first_round}&run=1323-1121-2133")
  tab.click("Undo")
  expect verdict(tab).ends_with("You're 1 ahead of your rival.")
}

test "a removed friendly's rival goes with it, and no other round's" {
  tab = open_tab(gold_sand_tent + in_five)
  tab.visit("{first_round}&run=1121-2133")
  for label in ["Rounds", "Remove GOLD SAND TENT to SOLD TANG DENT", "Remove"] { tab.click(label) }
  expect score(tab) == ["0", "2", "2"]
  tab.visit(gold_sand_tent)
  expect score(tab) == ["0", "3"]
}

test "a round that's set by way of newcomers can be won and shared" {
  set_time_limit(120s)
  walk: List<Text> = ["TONG SALE MOOR", "LONG SATE MOOR"]
  tab = open_tab("/")
  set_a_round(tab, "song tale moor")
  for step, words in walk {
    cross_to(tab, words)
    expect tab.texts(css("#record")) == ["{step + 1}"]
  }

  tab.click("Make these the orders")
  for words in walk { cross_to(tab, words) }
  expect tab.texts(css(".medal text")) == ["Gold", "2", "crossings"]
  expect share(tab) == "/?from=SONG-TALE-MOOR&to=LONG-SATE-MOOR&run=1121-1123"
}

test "a link may have newcomers in its starts, its orders and its run" {
  tab = open_tab("/?from=hock-lamp-dive&to=lock-vamp-hide&run=2131-1131-2133")
  expect tab.has_text(css("#fixture"), "Friendly") and score(tab) == ["0", "3", "3"]
  expect notice(tab) == ""
}
