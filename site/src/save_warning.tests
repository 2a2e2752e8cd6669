// Where the warning about saving is. refused_saves.tests says when it shows.
import test_tabs { BoundingBox, BrowserTab, css, wait }
import ./helpers { bookmark_key, open_on_phone, open_round, set_a_round }
import ./phones { is_within, misfits, out_of_sight, sideways_phones, wide_friendly }

with test_tabs

const upright_phones: List<(Int, Int)> = [(320, 568), (360, 640), (375, 667), (390, 664)]

fn save_warning() -> Text { css("div:has(> [role=alert])", showing: "couldn't be saved") }

// What's wrong with where the warning about saving is.
fn warning_faults(tab: BrowserTab, width: Int, height: Int) -> List<Text> {
  warning = tab.bounding_box(save_warning())
  kept_clear: List<Text> = [
    ".salt", ".wanted", ".pointer", ".strip", ".previews", "button", ".toast", "#prospect",
    ".caption",
  ]

  var faults = kept_clear.filter(part => {
    tab.count(css(part)) > 0 and tab.bounding_boxes(css(part)).any(box => box.overlaps(warning))
  })

  window = BoundingBox { x: 0.0, y: 0.0, width: F64(width), height: F64(height) }
  if not is_within(warning, window) { faults.push("the warning is out of sight") }
  faults
}

test "on an upright phone, a round can be won by touch with the warning about saving in sight" {
  set_time_limit(120s)
  (width, height) = each((375, 667), (360, 640), (390, 664))
  tab = open_on_phone(width, height)
  tab.set_storage_full(true)
  for target in [css("#camel-0-0"), css("#camel-1-0"), "Cross"] { tab.tap(target) }
  wait(1s)
  for target in [css("#camel-1-0"), css("#camel-2-2")] { tab.tap(target) }
  wait(1s)
  expect warning_faults(tab, width, height) == []
  tab.tap("Cross")
  expect tab.has_text(css(".medal"), "Gold") and warning_faults(tab, width, height) == []
}

test "a phone on its side shows the warning about saving together with all of round 7" {
  set_time_limit(120s)
  (width, height) = each((667, 375), (844, 390))
  tab = open_on_phone(width, height)
  tab.set_storage_full(true)
  open_round(tab, 7)
  wait(1s)
  expect tab.count(css(".salt")) == 16
  expect warning_faults(tab, width, height) + misfits(tab, width, height) == []
}

test "at any size and stage, the warning about saving is in sight, and covers and moves nothing" {
  set_time_limit(5m)
  (tab, unwarned) = (open_on_phone(667, 375), open_on_phone(667, 375, browser: "roomy"))
  stage = each("marks", "preview", "win", "replay", "setting", "notice")
  for shown in [tab, unwarned] {
    shown.visit(if stage == "notice" { "/?from=COLD-WARM-HAND&to=WARM-COLD-HAND" } else { "/" })
  }

  // A later build's save brings the longer of the two warnings.
  tab.store(:local, bookmark_key, `{"stet_version":3}`)
  for shown in [tab, unwarned] {
    open_round(shown, 7)
    if stage == "setting" { set_a_round(shown, "SALT MOLE ROPE DUNE") }
    presses = match stage {
      "marks" => "2"
      "win" | "replay" => "g c g c g c"
      else => "1 2"
    }

    for key in presses.split(' ') { shown.press(key) }
    if stage == "replay" { shown.click("Slow replay") }
  }

  wait(1s)
  var faults = List<Text>()
  for (width, height) in sideways_phones + upright_phones + [(768, 1024), (1280, 800)] {
    for shown in [tab, unwarned] { shown.resize(width, height) }
    var found = warning_faults(tab, width, height)
    if stage == "notice" {
      notice = tab.bounding_box(css(".toast"))
      if tab.bounding_boxes(css(".salt")).any(slab => slab.overlaps(notice)) {
        found.push("the notice was pushed onto a letter")
      }
    }

    parts = css(".strip, .stage, .desk, .desk button")
    if tab.bounding_boxes(parts) != unwarned.bounding_boxes(parts) { found.push("the game moved") }
    for fault in found { faults.push("{width} by {height}: {fault}") }
  }

  expect faults == []
}

test "the warning about saving stays in sight as a phone is scrolled, and under Rounds" {
  set_time_limit(120s)
  (width, height) = each((320, 568), (360, 640), (667, 375), (844, 390))
  tab = open_on_phone(width, height)
  tab.visit(wide_friendly)
  tab.set_storage_full(true)
  open_round(tab, 7)
  expect warning_faults(tab, width, height) == []
  for pixels in [40.0, 40.0, 60.0, 60.0, 60.0, -260.0] {
    tab.scroll_by(css(".stage"), 0.0, pixels)
    wait(100ms)
    expect warning_faults(tab, width, height) == []
  }

  for label in ["Rounds", "Remove MOWS WOOD COWS WOMB to WOWS MOOD WOWS COMB", "Remove"] {
    tab.click(label)
  }

  wait(1s)
  expect tab.has_text(css("dialog"), "couldn't be saved")
  expect out_of_sight(tab, width, height, ["dialog [role=alert]"]) == []
  expect not tab.bounding_box(css("dialog [role=alert]")).overlaps(tab.bounding_box(css("dialog")))
}
