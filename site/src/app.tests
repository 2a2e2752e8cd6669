import test_tabs { css, open_tab, wait }
import ./helpers { pick, slabs }

with test_tabs

test "the first round shows what each caravan carries and what it has been ordered" {
  tab = open_tab("/")
  expect slabs(tab) == "SALT MOLE ROPE"
  expect tab.texts(css(".wanted")).join("") == "MALTPOLEROSE"
  expect tab.texts(css(".strip li b")) == ["SALT → MALT", "MOLE → POLE", "ROPE → ROSE"]
  expect tab.texts(css("#crossings, #record")) == ["0", "2"]
}

test "letters that are already in their places are gold, on the camels and at the market" {
  tab = open_tab("/")
  expect tab.texts(css(".slab.right")).join("") == "ALTOLEROE"
  expect tab.texts(css(".wanted.right")).join("") == "ALTOLEROE"
}

test "on a phone, the page fits and the camels stay on the screen however they're slid" {
  tab = open_tab("/")
  tab.resize(360, 740)
  tab.click("Rounds")
  tab.click(css("#round-12"))
  pick(tab, (0, 3))
  pick(tab, (3, 0))
  wait(2s)
  expect not tab.overflows_horizontally(css("html"))
  expect not tab.overflows_horizontally(css(".strip, .strip li"))
  (leftmost, rightmost) = (tab.bounding_box(css("#camel-0-0")), tab.bounding_box(css("#camel-3-3")))
  expect leftmost.x >= 8.0 and rightmost.x + rightmost.width <= 352.0
}

test "at every width, the whole score shows and nothing spills sideways" {
  set_time_limit(5m)
  tab = open_tab("/")
  tab.set_reduced_motion(true)
  tab.click("Rounds")
  tab.click(css("#round-{each(6, 12)}"))
  for key in ["g", "c", "g"] { tab.press(key) }
  if each(false, true) { tab.click("Slow replay") }

  var too_narrow = List<Int>()
  for width in 320..=1400 by 20 {
    tab.resize(width, 800)
    if tab.overflows_horizontally(css("html, .strip, .strip *, .desk, .preview, aside")) {
      too_narrow.push(width)
    }
  }

  expect too_narrow == []
}

test "random clicks, keys and reloads never break the page" {
  set_time_limit(5m)
  tab = open_tab("/")
  tab.run_random_steps(120)
}
