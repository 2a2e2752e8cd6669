// How the page fits phones and other windows. save_warning.tests uses these checks too.
import test_tabs { BoundingBox, BrowserTab, css, open_tab, wait }
import ./helpers {
  gold_sand_tent, make_six_of_seven_crossings, open_on_phone, open_round, pick, score, set_a_round,
  slabs,
}

with test_tabs

pub const sideways_phones: List<(Int, Int)> = [
  (667, 375), (667, 480), (736, 414), (759, 375), (760, 375), (800, 360), (844, 390), (956, 440),
  (1099, 412),
]

pub fn is_within(inner: BoundingBox, outer: BoundingBox) -> Bool {
  inner.x >= outer.x
    and inner.x + inner.width <= outer.x + outer.width
    and inner.y >= outer.y
    and inner.y + inner.height <= outer.y + outer.height
}

// Those of the selectors that match something that isn't wholly in the window.
pub fn out_of_sight(tab: BrowserTab, width: Int, height: Int, selectors: [Text]) -> List<Text> {
  window = BoundingBox { x: 0.0, y: 0.0, width: F64(width), height: F64(height) }
  selectors.filter(part => not tab.bounding_boxes(css(part)).all(box => is_within(box, window)))
}

pub fn misfits(tab: BrowserTab, width: Int, height: Int) -> List<Text> {
  controls = ".previews p, .planning button, .tools button, .transport > *"
  var faults = out_of_sight(tab, width, height, [".strip", ".stage", controls])
  if tab.bounding_box(css("html")).y != 0.0 { faults.push("the page has scrolled") }
  if tab.overflows_horizontally(css("html, .strip, .strip *, .desk, {controls}")) {
    faults.push("something spills sideways")
  }

  (screen, desk) = (tab.bounding_box(css(".screen")), tab.bounding_box(css(".desk")))
  letters = tab.bounding_boxes(css(".salt"))
  if not letters.all(slab => is_within(slab, screen) and not slab.overlaps(desk)) {
    faults.push("a letter is hidden")
  }

  if not tab.bounding_boxes(css(controls)).all(control => is_within(control, desk)) {
    faults.push("a control is cut off")
  }

  // A slab is 21 pixels wide on an upright phone of 375, and a thumb needs 44.
  if letters.any(slab => slab.width < 21.0) { faults.push("the letters are small") }
  if tab.bounding_boxes(css(".reach, .desk .primary"))
      .any(box => min(box.width, box.height) < 44.0) {
    faults.push("something is hard to tap")
  }

  faults
}

test "on a phone, the page fits and the camels stay on the screen however they're slid" {
  tab = open_tab("/")
  tab.resize(360, 740)
  open_round(tab, 12)
  pick(tab, (0, 3))
  pick(tab, (3, 0))
  wait(2s)
  expect not tab.overflows_horizontally(css("html"))
  expect not tab.overflows_horizontally(css(".strip, .strip li"))
  (leftmost, rightmost) = (tab.bounding_box(css("#camel-0-0")), tab.bounding_box(css("#camel-3-3")))
  expect leftmost.x >= 8.0 and rightmost.x + rightmost.width <= 352.0
}

test "at every width, the whole score shows and nothing spills sideways" {
  set_time_limit(5m)
  tab = open_tab("/")
  tab.set_reduced_motion(true)
  open_round(tab, each(6, 12))
  for key in ["g", "c", "g"] { tab.press(key) }
  if each(false, true) { tab.click("Slow replay") }

  var too_narrow = List<Int>()
  for width in 320..=1400 by 20 {
    tab.resize(width, 800)
    if tab.overflows_horizontally(css("html, .strip, .strip *, .desk, .preview, aside")) {
      too_narrow.push(width)
    }
  }

  expect too_narrow == []
}

test "a phone on its side shows round 11's letters, score, preview, Cross and Undo together" {
  set_time_limit(120s)
  (width, height) = each((844, 390), (667, 375))
  tab = open_on_phone(width, height)
  open_round(tab, 11)
  pick(tab, (0, 3))
  pick(tab, (2, 0))
  wait(200ms)
  expect slabs(tab) == "PALM WIND EAST HEAT" and tab.texts(css("#record")) == ["7"]
  expect tab.texts(css(".strip li b"))
    == ["PALM → TIME", "WIND → WAND", "EAST → PATH", "HEAT → SEAL"]
  expect tab.texts(css(".preview b")) == ["PALE", "MAST"]
  expect out_of_sight(tab, width, height, [".strip", ".slab", ".preview", ".desk button"]) == []
  expect tab.bounding_box(css("html")).y == 0.0
}

test "on any phone on its side, all that's needed is in sight and big enough, at each stage of a run" {
  set_time_limit(5m)
  tab = open_on_phone(667, 375)
  open_round(tab, each(3, 7))
  won: List<Text> = ["g", "c", "g", "c", "g", "c"]
  (presses, button) = each(
    (List<Text>(), ""),
    (["1", "left", "left", "left", "3"], ""),  // This slides two caravans as far apart as they go.
    (["1", "left", "3", "left", "c"] + won, ""),  // In round 7, this wins in one too many.
    (won, "Start over"),
    (won, "Slow replay"),
  )
  for key in presses { tab.press(key) }
  if button != "" { tab.click(button) }
  wait(200ms)

  var faults = List<Text>()
  for (width, height) in sideways_phones {
    tab.resize(width, height)
    for fault in misfits(tab, width, height) { faults.push("{width} by {height}: {fault}") }
  }

  expect faults == []
}

test "on a phone on its side, a long list of letters scrolls without covering the replay's controls" {
  set_time_limit(120s)
  tab = open_on_phone(667, 375)
  make_six_of_seven_crossings(tab)
  for key in ["g", "c"] { tab.press(key) }
  tab.click("Slow replay")
  expect misfits(tab, 667, 375) == []
  expect not tab.bounding_box(css(".follow")).overlaps(tab.bounding_box("Back to live"))
  tab.scroll_by(css(".desk"), 0.0, 60.0)
  expect is_within(tab.bounding_box(css(".follow")), tab.bounding_box(css(".desk")))
  expect out_of_sight(tab, 667, 375, [".stage"]) == []
}

test "upright phones and larger screens have the controls under the picture" {
  tab = open_tab("/")
  for (width, height) in [
    (375, 667), (390, 350), (768, 1024), (1024, 600), (1100, 480), (1280, 800),
  ] {
    tab.resize(width, height)
    (screen, desk) = (tab.bounding_box(css(".screen")), tab.bounding_box(css(".desk")))
    expect desk.y >= screen.y + screen.height and desk.width == screen.width
  }
}

test "at 667 by 375, a link shows the letters, orders, record, rival, Cross and Undo together" {
  set_time_limit(120s)
  tab = open_on_phone(667, 375)
  tab.visit("{gold_sand_tent}&run=2333-1131-2333-2431-1121")
  wait(200ms)
  expect slabs(tab) == "GOLD SAND TENT" and score(tab) == ["0", "3", "5"]
  expect tab.texts(css(".strip li b")) == ["GOLD → SOLD", "SAND → TANG", "TENT → DENT"]
  expect misfits(tab, 667, 375) == []
}

// These are wide words, and the rival's number has two digits.
pub const wide_friendly =
  "/?from=MOWS-WOOD-COWS-WOMB&to=WOWS-MOOD-WOWS-COMB&run={"1222-".repeat(10)}1121-3141"

test "on any phone, a rival, a notice and a setting leave the game in sight" {
  set_time_limit(5m)
  tab = open_on_phone(667, 375)
  tab.visit(wide_friendly)
  expect score(tab) == ["0", "2", "12"]
  (stage, banner) = each(("rival", ""), ("notice", ".toast"), ("win", ""), ("setting", "#prospect"))
  match stage {
    "notice" => tab.visit("/?from=COLD-WARM-HAND&to=WARM-COLD-HAND")
    "win" => for key in ["1", "left", "2", "left", "c", "g", "c", "g", "c"] { tab.press(key) }
    "setting" => {
      set_a_round(tab, "SALT MOLE ROPE DUNE")
      for key in ["1", "2", "c", "1", "3"] { tab.press(key) }
    }
    else => {}
  }

  wait(1s)
  var faults = List<Text>()
  for (width, height) in sideways_phones + [(360, 740), (390, 800)] {
    tab.resize(width, height)
    needed = ".page > header button, .strip, .salt, .desk button"
    var found = out_of_sight(tab, width, height, [needed])
    if width > height { found += misfits(tab, width, height) }
    if tab.overflows_horizontally(css("html, .strip, .strip *")) { found.push("the score spills") }
    if banner != "" {
      found += out_of_sight(tab, width, height, [banner])
      cover = tab.bounding_box(css(banner))
      if tab.bounding_boxes(css(needed)).any(box => box.overlaps(cover)) {
        found.push("something is covered")
      }
    }

    for fault in found { faults.push("{width} by {height}: {fault}") }
  }

  expect faults == []
}
