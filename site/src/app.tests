import test_tabs { BoundingBox, BrowserTab, css, open_tab, wait }
import ./helpers {
  bookmark_key, gold_sand_tent, make_six_of_seven_crossings, open_on_phone, open_round, pick, score,
  set_a_round, slabs,
}

with test_tabs

test "the first round shows what each caravan carries and what it has been ordered" {
  tab = open_tab("/")
  expect slabs(tab) == "SALT MOLE ROPE"
  expect tab.texts(css(".wanted")).join("") == "MALTPOLEROSE"
  expect tab.texts(css(".strip li b")) == ["SALT → MALT", "MOLE → POLE", "ROPE → ROSE"]
  expect tab.texts(css("#crossings, #record")) == ["0", "2"]
}

test "letters that are already in their places are gold, on the camels and at the market" {
  tab = open_tab("/")
  expect tab.texts(css(".slab.right")).join("") == "ALTOLEROE"
  expect tab.texts(css(".wanted.right")).join("") == "ALTOLEROE"
}

test "on a phone, the page fits and the camels stay on the screen however they're slid" {
  tab = open_tab("/")
  tab.resize(360, 740)
  open_round(tab, 12)
  pick(tab, (0, 3))
  pick(tab, (3, 0))
  wait(2s)
  expect not tab.overflows_horizontally(css("html"))
  expect not tab.overflows_horizontally(css(".strip, .strip li"))
  (leftmost, rightmost) = (tab.bounding_box(css("#camel-0-0")), tab.bounding_box(css("#camel-3-3")))
  expect leftmost.x >= 8.0 and rightmost.x + rightmost.width <= 352.0
}

test "at every width, the whole score shows and nothing spills sideways" {
  set_time_limit(5m)
  tab = open_tab("/")
  tab.set_reduced_motion(true)
  open_round(tab, each(6, 12))
  for key in ["g", "c", "g"] { tab.press(key) }
  if each(false, true) { tab.click("Slow replay") }

  var too_narrow = List<Int>()
  for width in 320..=1400 by 20 {
    tab.resize(width, 800)
    if tab.overflows_horizontally(css("html, .strip, .strip *, .desk, .preview, aside")) {
      too_narrow.push(width)
    }
  }

  expect too_narrow == []
}

fn is_within(inner: BoundingBox, outer: BoundingBox) -> Bool {
  inner.x >= outer.x
    and inner.x + inner.width <= outer.x + outer.width
    and inner.y >= outer.y
    and inner.y + inner.height <= outer.y + outer.height
}

// Those of the selectors that match something that isn't wholly in the window.
fn out_of_sight(tab: BrowserTab, width: Int, height: Int, selectors: [Text]) -> List<Text> {
  window = BoundingBox { x: 0.0, y: 0.0, width: F64(width), height: F64(height) }
  selectors.filter(part => not tab.bounding_boxes(css(part)).all(box => is_within(box, window)))
}

test "a phone on its side shows round 11's letters, score, preview, Cross and Undo together" {
  set_time_limit(120s)
  (width, height) = each((844, 390), (667, 375))
  tab = open_on_phone(width, height)
  open_round(tab, 11)
  pick(tab, (0, 3))
  pick(tab, (2, 0))
  wait(200ms)
  expect slabs(tab) == "PALM WIND EAST HEAT" and tab.texts(css("#record")) == ["7"]
  expect tab.texts(css(".strip li b"))
    == ["PALM → TIME", "WIND → WAND", "EAST → PATH", "HEAT → SEAL"]
  expect tab.texts(css(".preview b")) == ["PALE", "MAST"]
  expect out_of_sight(tab, width, height, [".strip", ".slab", ".preview", ".desk button"]) == []
  expect tab.bounding_box(css("html")).y == 0.0
}

const sideways_phones: List<(Int, Int)> = [
  (667, 375), (667, 480), (736, 414), (759, 375), (760, 375), (800, 360), (844, 390), (956, 440),
  (1099, 412),
]

const upright_phones: List<(Int, Int)> = [(320, 568), (360, 640), (375, 667), (390, 664)]

test "on any phone on its side, all that's needed is in sight and big enough, at each stage of a run" {
  set_time_limit(5m)
  tab = open_on_phone(667, 375)
  open_round(tab, each(3, 7))
  won: List<Text> = ["g", "c", "g", "c", "g", "c"]
  (presses, button) = each(
    (List<Text>(), ""),
    (["1", "left", "left", "left", "3"], ""),  // This slides two caravans as far apart as they go.
    (["1", "left", "3", "left", "c"] + won, ""),  // In round 7, this wins in one too many.
    (won, "Start over"),
    (won, "Slow replay"),
  )
  for key in presses { tab.press(key) }
  if button != "" { tab.click(button) }
  wait(200ms)

  var faults = List<Text>()
  for (width, height) in sideways_phones {
    tab.resize(width, height)
    for fault in misfits(tab, width, height) { faults.push("{width} by {height}: {fault}") }
  }

  expect faults == []
}

fn misfits(tab: BrowserTab, width: Int, height: Int) -> List<Text> {
  controls = ".previews p, .planning button, .tools button, .transport > *"
  var faults = out_of_sight(tab, width, height, [".strip", ".stage", controls])
  if tab.bounding_box(css("html")).y != 0.0 { faults.push("the page has scrolled") }
  if tab.overflows_horizontally(css("html, .strip, .strip *, .desk, {controls}")) {
    faults.push("something spills sideways")
  }

  (screen, desk) = (tab.bounding_box(css(".screen")), tab.bounding_box(css(".desk")))
  letters = tab.bounding_boxes(css(".salt"))
  if not letters.all(slab => is_within(slab, screen) and not slab.overlaps(desk)) {
    faults.push("a letter is hidden")
  }

  if not tab.bounding_boxes(css(controls)).all(control => is_within(control, desk)) {
    faults.push("a control is cut off")
  }

  // A slab is 21 pixels wide on an upright phone of 375, and a thumb needs 44.
  if letters.any(slab => slab.width < 21.0) { faults.push("the letters are small") }
  if tab.bounding_boxes(css(".reach, .desk .primary"))
      .any(box => min(box.width, box.height) < 44.0) {
    faults.push("something is hard to tap")
  }

  faults
}

test "on a phone on its side, a long list of letters scrolls without covering the replay's controls" {
  set_time_limit(120s)
  tab = open_on_phone(667, 375)
  make_six_of_seven_crossings(tab)
  for key in ["g", "c"] { tab.press(key) }
  tab.click("Slow replay")
  expect misfits(tab, 667, 375) == []
  expect not tab.bounding_box(css(".follow")).overlaps(tab.bounding_box("Back to live"))
  tab.scroll_by(css(".desk"), 0.0, 60.0)
  expect is_within(tab.bounding_box(css(".follow")), tab.bounding_box(css(".desk")))
  expect out_of_sight(tab, 667, 375, [".stage"]) == []
}

test "upright phones and larger screens have the controls under the picture" {
  tab = open_tab("/")
  for (width, height) in [
    (375, 667), (390, 350), (768, 1024), (1024, 600), (1100, 480), (1280, 800),
  ] {
    tab.resize(width, height)
    (screen, desk) = (tab.bounding_box(css(".screen")), tab.bounding_box(css(".desk")))
    expect desk.y >= screen.y + screen.height and desk.width == screen.width
  }
}

test "at 667 by 375, a link shows the letters, orders, record, rival, Cross and Undo together" {
  set_time_limit(120s)
  tab = open_on_phone(667, 375)
  tab.visit("{gold_sand_tent}&run=2333-1131-2333-2431-1121")
  wait(200ms)
  expect slabs(tab) == "GOLD SAND TENT" and score(tab) == ["0", "3", "5"]
  expect tab.texts(css(".strip li b")) == ["GOLD → SOLD", "SAND → TANG", "TENT → DENT"]
  expect misfits(tab, 667, 375) == []
}

// These are wide words, and the rival's number has two digits.
const wide_friendly =
  "/?from=MOWS-WOOD-COWS-WOMB&to=WOWS-MOOD-WOWS-COMB&run={"1222-".repeat(10)}1121-3141"

test "on any phone, a rival, a notice and a setting leave the game in sight" {
  set_time_limit(5m)
  tab = open_on_phone(667, 375)
  tab.visit(wide_friendly)
  expect score(tab) == ["0", "2", "12"]
  (stage, banner) = each(("rival", ""), ("notice", ".toast"), ("win", ""), ("setting", "#prospect"))
  match stage {
    "notice" => tab.visit("/?from=COLD-WARM-HAND&to=WARM-COLD-HAND")
    "win" => for key in ["1", "left", "2", "left", "c", "g", "c", "g", "c"] { tab.press(key) }
    "setting" => {
      set_a_round(tab, "SALT MOLE ROPE DUNE")
      for key in ["1", "2", "c", "1", "3"] { tab.press(key) }
    }
    else => {}
  }

  wait(1s)
  var faults = List<Text>()
  for (width, height) in sideways_phones + [(360, 740), (390, 800)] {
    tab.resize(width, height)
    needed = ".page > header button, .strip, .salt, .desk button"
    var found = out_of_sight(tab, width, height, [needed])
    if width > height { found += misfits(tab, width, height) }
    if tab.overflows_horizontally(css("html, .strip, .strip *")) { found.push("the score spills") }
    if banner != "" {
      found += out_of_sight(tab, width, height, [banner])
      cover = tab.bounding_box(css(banner))
      if tab.bounding_boxes(css(needed)).any(box => box.overlaps(cover)) {
        found.push("something is covered")
      }
    }

    for fault in found { faults.push("{width} by {height}: {fault}") }
  }

  expect faults == []
}

fn save_warning() -> Text { css("div:has(> [role=alert])", showing: "couldn't be saved") }

// What's wrong with where the warning about saving is.
fn warning_faults(tab: BrowserTab, width: Int, height: Int) -> List<Text> {
  warning = tab.bounding_box(save_warning())
  kept_clear: List<Text> = [
    ".salt", ".wanted", ".pointer", ".strip", ".previews", "button", ".toast", "#prospect",
    ".caption",
  ]

  var faults = kept_clear.filter(part => {
    tab.count(css(part)) > 0 and tab.bounding_boxes(css(part)).any(box => box.overlaps(warning))
  })

  window = BoundingBox { x: 0.0, y: 0.0, width: F64(width), height: F64(height) }
  if not is_within(warning, window) { faults.push("the warning is out of sight") }
  faults
}

test "on an upright phone, a round can be won by touch with the warning about saving in sight" {
  set_time_limit(120s)
  (width, height) = each((375, 667), (360, 640), (390, 664))
  tab = open_on_phone(width, height)
  tab.set_storage_full(true)
  for target in [css("#camel-0-0"), css("#camel-1-0"), "Cross"] { tab.tap(target) }
  wait(1s)
  for target in [css("#camel-1-0"), css("#camel-2-2")] { tab.tap(target) }
  wait(1s)
  expect warning_faults(tab, width, height) == []
  tab.tap("Cross")
  expect tab.has_text(css(".medal"), "Gold") and warning_faults(tab, width, height) == []
}

test "a phone on its side shows the warning about saving together with all of round 7" {
  set_time_limit(120s)
  (width, height) = each((667, 375), (844, 390))
  tab = open_on_phone(width, height)
  tab.set_storage_full(true)
  open_round(tab, 7)
  wait(1s)
  expect tab.count(css(".salt")) == 16
  expect warning_faults(tab, width, height) + misfits(tab, width, height) == []
}

test "at any size and stage, the warning about saving is in sight, and covers and moves nothing" {
  set_time_limit(5m)
  (tab, unwarned) = (open_on_phone(667, 375), open_on_phone(667, 375, browser: "roomy"))
  stage = each("marks", "preview", "win", "replay", "setting", "notice")
  for shown in [tab, unwarned] {
    shown.visit(if stage == "notice" { "/?from=COLD-WARM-HAND&to=WARM-COLD-HAND" } else { "/" })
  }

  // A later build's save brings the longer of the two warnings.
  tab.store(:local, bookmark_key, `{"stet_version":3}`)
  for shown in [tab, unwarned] {
    open_round(shown, 7)
    if stage == "setting" { set_a_round(shown, "SALT MOLE ROPE DUNE") }
    presses = match stage {
      "marks" => "2"
      "win" | "replay" => "g c g c g c"
      else => "1 2"
    }

    for key in presses.split(' ') { shown.press(key) }
    if stage == "replay" { shown.click("Slow replay") }
  }

  wait(1s)
  var faults = List<Text>()
  for (width, height) in sideways_phones + upright_phones + [(768, 1024), (1280, 800)] {
    for shown in [tab, unwarned] { shown.resize(width, height) }
    var found = warning_faults(tab, width, height)
    if stage == "notice" {
      notice = tab.bounding_box(css(".toast"))
      if tab.bounding_boxes(css(".salt")).any(slab => slab.overlaps(notice)) {
        found.push("the notice was pushed onto a letter")
      }
    }

    parts = css(".strip, .stage, .desk, .desk button")
    if tab.bounding_boxes(parts) != unwarned.bounding_boxes(parts) { found.push("the game moved") }
    for fault in found { faults.push("{width} by {height}: {fault}") }
  }

  expect faults == []
}

test "the warning about saving stays in sight as a phone is scrolled, and under Rounds" {
  set_time_limit(120s)
  (width, height) = each((320, 568), (360, 640), (667, 375), (844, 390))
  tab = open_on_phone(width, height)
  tab.visit(wide_friendly)
  tab.set_storage_full(true)
  open_round(tab, 7)
  expect warning_faults(tab, width, height) == []
  for pixels in [40.0, 40.0, 60.0, 60.0, 60.0, -260.0] {
    tab.scroll_by(css(".stage"), 0.0, pixels)
    wait(100ms)
    expect warning_faults(tab, width, height) == []
  }

  for label in ["Rounds", "Remove MOWS WOOD COWS WOMB to WOWS MOOD WOWS COMB", "Remove"] {
    tab.click(label)
  }

  wait(1s)
  expect tab.has_text(css("dialog"), "couldn't be saved")
  expect out_of_sight(tab, width, height, ["dialog [role=alert]"]) == []
  expect not tab.bounding_box(css("dialog [role=alert]")).overlaps(tab.bounding_box(css("dialog")))
}

test "random clicks, keys and reloads never break the page" {
  set_time_limit(5m)
  tab = open_tab("/")
  tab.run_random_steps(120)
}
