import test_tabs { css, open_tab }
import ./helpers { slabs }

with test_tabs

test "a round can be won with the keys, and a slide stops at each end of a caravan" {
  tab = open_tab("/")
  for key in ["left", "c", "u", "4", "1", "right", "2", "c"] { tab.press(key) }
  expect slabs(tab) == "MALT SOLE ROPE"
  for key in ["3", "left", "left", "left", "left", "2", "3", "right", "c"] { tab.press(key) }
  expect tab.has_text(css(".medal"), "Gold")

  for key in ["1", "left", "2", "left", "c", "g"] { tab.press(key) }
  expect tab.texts(css(".medal text")) == ["Gold", "2", "crossings"]
}

test "a key can't make a crossing that isn't allowed" {
  tab = open_tab("/")
  for key in ["1", "3", "c"] { tab.press(key) }
  expect slabs(tab) == "SALT MOLE ROPE" and tab.count(css(".preview")) == 2
  tab.press("escape")
  expect tab.count(css(".preview")) == 0
}

test "keys leave the run alone during a replay, and Escape ends it" {
  tab = open_tab("/")
  for key in ["g", "c"] { tab.press(key) }
  tab.click("Slow replay")
  for key in ["u", "escape"] { tab.press(key) }
  expect tab.is_visible("Ask the guide") and slabs(tab) == "MALT SOLE ROPE"
  tab.press("u")
  expect slabs(tab) == "SALT MOLE ROPE"
}

test "during a replay, the arrow keys belong to its slider" {
  tab = open_tab("/")
  for key in ["g", "c"] { tab.press(key) }
  tab.click("Slow replay")
  tab.type("Moment", "40")
  tab.press_in("Moment", "right")
  expect tab.value("Moment") == "41"
}

test "holding U a moment too long takes back just one crossing" {
  tab = open_tab("/")
  for key in ["1", "2", "c", "1", "left", "2", "left", "c"] { tab.press(key) }
  tab.key_down("u")
  tab.key_repeat("u")
  tab.key_up("u")
  expect slabs(tab) == "MALT SOLE ROPE"
}

test "holding Enter on a camel leaves it picked" {
  tab = open_tab("/")
  tab.focus("S, Indigo camel 1")
  tab.key_down("enter")
  tab.key_repeat("enter")
  tab.key_up("enter")
  expect tab.attribute("S, Indigo camel 1", "aria-pressed") == "true"
}

test "only the arrows do more when they're held than when they're pressed" {
  key = each("1", "2", "3", "left", "right", "c", "u", "g", "escape", "enter", "space")
  tab = open_tab("/")
  for earlier in ["1", "2", "c", "1", "2", "c", "1", "2", "left"] { tab.press(earlier) }
  if key == "right" { tab.press("left") }
  is_replay = each(false, true)
  if is_replay { tab.click("Slow replay") } else { tab.focus(css("#camel-2-0")) }

  shown = css(".slab, .previews, #crossings, .caption")
  tab.key_down(key)
  once = tab.texts(shown)
  tab.key_repeat(key)
  expect (tab.texts(shown) != once) == (not is_replay and (key == "left" or key == "right"))
}
