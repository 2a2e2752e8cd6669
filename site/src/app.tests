import test_tabs { BoundingBox, BrowserTab, css, open_blank_tab, open_tab, wait }
import ./helpers { open_round, pick, slabs }

with test_tabs

test "the first round shows what each caravan carries and what it has been ordered" {
  tab = open_tab("/")
  expect slabs(tab) == "SALT MOLE ROPE"
  expect tab.texts(css(".wanted")).join("") == "MALTPOLEROSE"
  expect tab.texts(css(".strip li b")) == ["SALT → MALT", "MOLE → POLE", "ROPE → ROSE"]
  expect tab.texts(css("#crossings, #record")) == ["0", "2"]
}

test "letters that are already in their places are gold, on the camels and at the market" {
  tab = open_tab("/")
  expect tab.texts(css(".slab.right")).join("") == "ALTOLEROE"
  expect tab.texts(css(".wanted.right")).join("") == "ALTOLEROE"
}

test "on a phone, the page fits and the camels stay on the screen however they're slid" {
  tab = open_tab("/")
  tab.resize(360, 740)
  tab.click("Rounds")
  tab.click(css("#round-12"))
  pick(tab, (0, 3))
  pick(tab, (3, 0))
  wait(2s)
  expect not tab.overflows_horizontally(css("html"))
  expect not tab.overflows_horizontally(css(".strip, .strip li"))
  (leftmost, rightmost) = (tab.bounding_box(css("#camel-0-0")), tab.bounding_box(css("#camel-3-3")))
  expect leftmost.x >= 8.0 and rightmost.x + rightmost.width <= 352.0
}

test "at every width, the whole score shows and nothing spills sideways" {
  set_time_limit(5m)
  tab = open_tab("/")
  tab.set_reduced_motion(true)
  tab.click("Rounds")
  tab.click(css("#round-{each(6, 12)}"))
  for key in ["g", "c", "g"] { tab.press(key) }
  if each(false, true) { tab.click("Slow replay") }

  var too_narrow = List<Int>()
  for width in 320..=1400 by 20 {
    tab.resize(width, 800)
    if tab.overflows_horizontally(css("html, .strip, .strip *, .desk, .preview, aside")) {
      too_narrow.push(width)
    }
  }

  expect too_narrow == []
}

fn open_on_phone(width: Int, height: Int) -> BrowserTab {
  tab = open_blank_tab()
  tab.add_touch_screen()
  tab.set_reduced_motion(true)
  tab.resize(width, height)
  tab.visit("/")
  tab
}

fn is_within(inner: BoundingBox, outer: BoundingBox) -> Bool {
  inner.x >= outer.x
    and inner.x + inner.width <= outer.x + outer.width
    and inner.y >= outer.y
    and inner.y + inner.height <= outer.y + outer.height
}

// Those of the selectors that match something that isn't wholly in the window.
fn out_of_sight(tab: BrowserTab, width: Int, height: Int, selectors: [Text]) -> List<Text> {
  window = BoundingBox { x: 0.0, y: 0.0, width: F64(width), height: F64(height) }
  selectors.filter(part => not tab.bounding_boxes(css(part)).all(box => is_within(box, window)))
}

test "a phone on its side shows round 11's letters, score, preview, Cross and Undo together" {
  (width, height) = each((844, 390), (667, 375))
  tab = open_on_phone(width, height)
  open_round(tab, 11)
  pick(tab, (0, 3))
  pick(tab, (2, 0))
  wait(200ms)
  expect slabs(tab) == "PALM WIND EAST HEAT" and tab.texts(css("#record")) == ["7"]
  expect tab.texts(css(".strip li b"))
    == ["PALM → TIME", "WIND → WAND", "EAST → PATH", "HEAT → SEAL"]
  expect tab.texts(css(".preview b")) == ["PALE", "MAST"]
  expect out_of_sight(tab, width, height, [".strip", ".slab", ".preview", ".desk button"]) == []
  expect tab.bounding_box(css("html")).y == 0.0
}

test "random clicks, keys and reloads never break the page" {
  set_time_limit(5m)
  tab = open_tab("/")
  tab.run_random_steps(120)
}
