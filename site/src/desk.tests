import test_tabs { BrowserTab, css, open_tab, wait }
import ./helpers {
  cross_to, make_six_of_seven_crossings, open_round, pick, remark, salt_salt_mole, score,
  set_a_round, slabs, spot, trade, win_first_round,
}

with test_tabs

test "a crossing is previewed, and changes nothing until it's made" {
  tab = open_tab("/")
  pick(tab, (1, 0))
  expect tab.is_disabled("Cross")
  pick(tab, (0, 0))
  expect tab.texts(css(".preview")) == ["SALT → MALT ✓ on the list", "MOLE → SOLE ✓ on the list"]
  expect slabs(tab) == "SALT MOLE ROPE" and tab.texts(css("#crossings")) == ["0"]

  tab.click("Cross")
  expect slabs(tab) == "MALT SOLE ROPE" and tab.texts(css("#crossings")) == ["1"]
  expect tab.texts(css(".strip li b")) == ["MALT ✓", "SOLE → POLE", "ROPE → ROSE"]
  expect tab.is_disabled("Cross")
}

test "the preview says which word isn't on the list, and the crossing can't be made" {
  tab = open_tab("/")
  pick(tab, (0, 0))
  pick(tab, (2, 2))
  expect tab.texts(css(".preview"))
    == ["SALT → PALT ✗ not on the list", "ROPE → ROSE ✓ on the list"]
  expect tab.is_disabled("Cross")
}

test "the camels that could trade with the first pick are marked" {
  tab = open_tab("/")
  pick(tab, (0, 0))
  expect tab.attribute(css(".partner"), "aria-label") == "M, Henna camel 1, can trade"
  expect tab.is_visible("Who takes the S? Any camel under a ▼ can.")
  pick(tab, (0, 2))
  expect tab.count(css(".partner")) == 0
  expect tab.is_visible("No trade of this L makes two new words yet. Try another camel.")
}

fn spoken_partners(tab: BrowserTab) -> List<Text> {
  names = List.filled_by(12, i => tab.name_of(css("#camel-{i / 4}-{i % 4}")))
  names.filter(name => name.contains("can trade"))
}

test "a screen reader is told which camels can trade, in play and while setting a round" {
  tab = open_tab("/")
  if each(false, true) { set_a_round(tab, "salt mole rope") }
  trade(tab, (0, 0), (1, 0))
  pick(tab, (1, 0))
  expect spoken_partners(tab) == ["M, Indigo camel 1, can trade", "P, Jade camel 3, can trade"]
  pick(tab, (1, 0))
  expect spoken_partners(tab) == []
}

test "a ▼ is over each camel whose trade makes two new words, and over no other" {
  // Each case has a camel of SALT MOLE ROPE, and all of its partners.
  cases: List<((Int, Int), List<(Int, Int)>)> = [
    ((1, 0), [(0, 0), (2, 0)]),  // MALT and SOLE, or ROLE and MOPE
    ((2, 0), [(1, 0), (1, 2)]),  // ROLE and MOPE, or MORE and LOPE
    ((2, 3), []),                // This E can only be traded for its twin.
  ]
  (camel, partners) = cases[each(0..cases.size)]
  tab = open_tab("/")
  pick(tab, camel)
  expect tab.count(css(".pointer")) == partners.size
  expect tab.has_text(css(".prompt"), "Any camel under a ▼ can.") == (partners.size > 0)
  for (caravan, place) in partners {
    expect tab.count(css("#camel-{caravan}-{place} .pointer")) == 1
  }

  pick(tab, (0, 0))
  expect tab.count(css(".pointer")) == 0
}

test "a third caravan replaces the one picked longest ago, and a second click lets a camel go" {
  tab = open_tab("/")
  for camel in [(0, 0), (1, 0), (0, 3), (2, 2)] { pick(tab, camel) }
  expect tab.texts(css(".preview b")) == ["SALP", "ROTE"]
  pick(tab, (2, 2))
  expect tab.attribute(css("[aria-pressed=true]"), "aria-label") == "T, Indigo camel 4"
}

test "the two camels meet at the gate, and a caravan that was between them steps aside" {
  tab = open_tab("/")
  pick(tab, (0, 3))
  pick(tab, (2, 1))
  wait(2s)
  expect spot(tab, (0, 3)) == (706.0, 243.0) and spot(tab, (2, 1)) == (706.0, 323.0)
  expect spot(tab, (1, 0)) == (544.0, 523.0)
}

test "Undo takes back one crossing, and Start over takes back all" {
  tab = open_tab("/")
  expect tab.is_disabled("Undo")
  trade(tab, (0, 0), (1, 0))
  trade(tab, (0, 1), (1, 1))
  expect slabs(tab) == "MOLT SALE ROPE"
  tab.click("Undo")
  expect slabs(tab) == "MALT SOLE ROPE" and tab.texts(css("#crossings")) == ["1"]
  pick(tab, (2, 0))
  tab.click("Start over")
  expect slabs(tab) == "SALT MOLE ROPE" and tab.texts(css("#crossings")) == ["0"]
  expect tab.count(css("[aria-pressed=true]")) == 0
}

test "camels can be picked with Enter and Space" {
  tab = open_tab("/")
  tab.press_in("S, Indigo camel 1", "enter")
  tab.press_in("M, Henna camel 1, can trade", "space")
  expect tab.texts(css(".preview b")) == ["MALT", "SOLE"]
}

test "the guide lines up a shortest way from wherever the caravans have got to" {
  tab = open_tab("/")
  trade(tab, (0, 3), (1, 3))
  pick(tab, (2, 1))
  for distance in ["3 crossings", "2 crossings", "1 crossing"] {
    tab.click("Ask the guide")
    expect remark(tab).contains("the market is {distance} away")
    tab.click("Cross")
  }

  expect slabs(tab) == "MALT POLE ROSE" and not tab.is_visible("Ask the guide")
}

test "the guide's directions go once her camels are moved" {
  tab = open_tab("/")
  tab.click("Ask the guide")
  expect remark(tab).contains("counting this one")
  pick(tab, (0, each(0, 1)))
  expect not remark(tab).contains("counting this one")
}

test "the guide says when the market is beyond her range, and lines nothing up" {
  tab = open_tab("/")
  trade(tab, (1, 0), (2, 0))
  trade(tab, (1, 2), (2, 2))
  trade(tab, (1, 0), (2, 2))
  expect slabs(tab) == "SALT LOPE MORE"
  tab.click("Ask the guide")
  expect remark(tab).contains("more than 4 crossings away") and tab.is_disabled("Cross")
}

test "the first round suggests its first crossing, and no more" {
  tab = open_tab("/")
  expect tab.has_text(css(".prompt"), "Pick the S of SALT and the M of MOLE")
  trade(tab, (0, 0), (1, 0))
  expect tab.has_text(css(".prompt"), "Pick a camel, then one from another caravan")
}

test "Undo brings back the run that Start over erased, and saves it again" {
  tab = open_tab("/")
  make_six_of_seven_crossings(tab)
  plays = tab.texts(css("li.play"))
  tab.click("Start over")
  expect slabs(tab) == "PALM WIND EAST HEAT" and tab.texts(css("#crossings")) == ["0"]
  expect tab.is_visible("You've started over. Undo will bring back your run of 6 crossings.")
  expect tab.is_enabled("Undo") and tab.is_disabled("Slow replay")

  tab.click("Undo")
  expect remark(tab).ends_with("The run is back, just as it stood after 6 crossings.")
  if each(false, true) { tab.reload() }
  expect slabs(tab) == "TAME WIND PATH SEAL" and tab.texts(css("#crossings")) == ["6"]
  expect tab.texts(css("li.play")) == plays and plays.size == 6
  trade(tab, (0, 1), (1, 1))
  expect tab.texts(css(".medal text")) == ["Gold", "7", "crossings"]
}

test "a run comes back with the guide's help and its win, even after a second Start over" {
  tab = open_tab("/")
  for label in ["Ask the guide", "Cross", "Start over", "Start over"] { tab.click(label) }
  tab.press("u")
  expect slabs(tab) == "MALT SOLE ROPE" and tab.texts(css("#crossings")) == ["1"]

  verdict = "Silver! Home in 2 crossings, which equals the record, with the guide's help."
  trade(tab, (1, 0), (2, 2))
  expect tab.is_visible(verdict)
  tab.click("Start over")
  expect not tab.is_visible(verdict)
  tab.click("Undo")
  expect tab.is_visible(verdict)
  tab.click("Rounds")
  expect tab.texts(css(".won")) == ["Silver"]
}

test "once a run is back, Undo takes back its crossings" {
  tab = open_tab("/")
  trade(tab, (0, 0), (1, 0))
  tab.click("Start over")
  tab.click("Undo")
  expect slabs(tab) == "MALT SOLE ROPE" and tab.texts(css("#crossings")) == ["1"]
  tab.click("Undo")
  expect slabs(tab) == "SALT MOLE ROPE" and tab.texts(css("#crossings")) == ["0"]
  expect tab.is_disabled("Undo")
}

test "a crossing in any tab ends the offer of the erased run" {
  tab = open_tab("/")
  trade(tab, (0, 0), (1, 0))
  tab.click("Start over")
  trade(if each(false, true) { open_tab("/") } else { tab }, (1, 1), (2, 1))
  tab.click("Undo")
  expect slabs(tab) == "SALT MOLE ROPE" and tab.texts(css("#crossings")) == ["0"]
  expect tab.is_disabled("Undo")
}

test "the guide's help in any tab ends the offer, and erasing just her help makes none" {
  tab = open_tab("/")
  trade(tab, (0, 0), (1, 0))
  tab.click("Start over")
  asker = if each(false, true) { open_tab("/") } else { tab }
  asker.click("Ask the guide")
  expect tab.is_disabled("Undo")
  tab.click("Start over")
  expect tab.is_disabled("Undo") and not tab.has_text(css(".prompt"), "Undo will bring back")
}

test "another round or a reload ends the offer, and the fresh run can win gold" {
  tab = open_tab("/")
  for label in ["Ask the guide", "Cross", "Start over"] { tab.click(label) }
  if each(false, true) {
    tab.reload()
  } else {
    open_round(tab, 2)
    expect tab.is_disabled("Undo")
    open_round(tab, 1)
  }

  expect tab.texts(css("#crossings")) == ["0"] and tab.is_disabled("Undo")
  win_first_round(tab)
  expect tab.has_text(css(".medal"), "Gold")
}

test "choosing the same round keeps an offer, but doesn't make one of a win" {
  tab = open_tab("/")
  win_first_round(tab)
  tab.click("Start over")
  pick(tab, (2, 0))
  open_round(tab, 1)
  tab.click("Undo")
  expect tab.has_text(css(".medal"), "Gold")
  open_round(tab, 1)
  expect slabs(tab) == "SALT MOLE ROPE" and tab.is_disabled("Undo")
}

test "a win in one crossing is spoken of in the singular" {
  tab = open_tab(salt_salt_mole)
  expect remark(tab).contains("The record is 1 crossing,")
  trade(tab, (1, 0), (2, 0))
  expect tab.is_visible("Gold! Home in 1 crossing, which equals the record.")
  expect tab.texts(css(".medal text")) == ["Gold", "1", "crossing"]
}

test "a newcomer counts for the marks, the preview, a crossing, a reload and the guide" {
  tab = open_tab("/")
  open_round(tab, 7)
  cross_to(tab, "NOSE BEAD MOOR HILL")
  pick(tab, (1, 0))
  expect tab.count(css(".handle .pointer")) == 2
  expect tab.count(css("#camel-2-0 .pointer, #camel-3-0 .pointer")) == 2
  pick(tab, (2, 0))
  expect tab.texts(css(".preview")) == ["BEAD → MEAD ✓ on the list", "MOOR → BOOR ✓ on the list"]
  tab.click("Cross")
  tab.reload()
  expect slabs(tab) == "NOSE MEAD BOOR HILL" and score(tab) == ["2", "3"]
  tab.click("Ask the guide")
  expect remark(tab).contains("the market is 3 crossings away")
}

test "a crossing that makes a newcomer can be undone" {
  tab = open_tab("/")
  open_round(tab, 6)
  for words in ["MOOS WENT RIDE", "MOOS WEND RITE"] { cross_to(tab, words) }
  tab.click("Undo")
  expect slabs(tab) == "MOOS WENT RIDE"
}

test "a crossing that makes a word that didn't join the list is still refused" {
  tab = open_tab("/")
  for camel in [(0, 0), (2, 0)] { pick(tab, camel) }
  expect tab.texts(css(".preview"))[0] == "SALT → RALT ✗ not on the list"
  tab.press("c")
  expect tab.is_disabled("Cross") and slabs(tab) == "SALT MOLE ROPE"
}
