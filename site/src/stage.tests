import test_tabs { BrowserTab, css, open_blank_tab, open_tab, wait }
import ./helpers { open_on_phone, pick, slabs, spot, trade }

with test_tabs

fn point(tab: BrowserTab, x: F64, y: F64) { tab.point_at(css(".stage"), x, y) }

test "dragging a caravan picks whichever camel is nearest the gate, and previews as it goes" {
  tab = open_tab("/")
  wait(2s)
  pick(tab, (0, 0))
  point(tab, 544.0, 363.0)
  tab.pointer_down()
  point(tab, 690.0, 363.0)
  expect tab.texts(css(".preview b")) == ["MALT", "SOLE"]
  point(tab, 480.0, 363.0)
  expect tab.texts(css(".preview b")) == ["LALT", "MOSE"]
  tab.pointer_up()
  point(tab, 800.0, 363.0)
  wait(2s)
  expect tab.texts(css(".preview b")) == ["LALT", "MOSE"]
  expect spot(tab, (1, 2)) == (706.0, 323.0)

  pick(tab, (1, 0))
  expect tab.texts(css(".preview b")) == ["MALT", "SOLE"]
}

test "a caravan can't be dragged past its last camel" {
  tab = open_tab("/")
  wait(2s)
  point(tab, 868.0, 203.0)
  tab.pointer_down()
  point(tab, 5.0, 600.0)
  wait(2s)
  expect spot(tab, (0, 3)) == (706.0, 203.0)
}

test "a finger slides a caravan too" {
  tab = open_blank_tab()
  tab.add_touch_screen()
  tab.visit("/")
  wait(2s)
  tab.finger_down(css(".stage"), 544.0, 203.0)
  tab.finger_move(css(".stage"), 610.0, 203.0)
  tab.finger_up()
  expect tab.attribute(css(".handle[aria-pressed=true]"), "aria-label") == "A, Indigo camel 2"
  tab.tap(css("#camel-1-1"))
  expect tab.texts(css(".preview b")) == ["SOLT", "MALE"]
}

test "a tap on the T picks the T, though the finger rolls a little" {
  tab = open_on_phone(390, 600, is_still: false)
  wait(2s)
  tab.finger_down(css(".stage"), 868.0, 203.0)
  tab.finger_move(css(".stage"), 883.0, 203.0)
  tab.finger_up()
  expect tab.attribute(css(".handle[aria-pressed=true]"), "aria-label") == "T, Indigo camel 4"
}

// On this phone, 28 of the picture's units are 13 pixels, which Chromium still takes for a tap.
test "a press that only wobbles picks the camel that was pressed, and no other" {
  set_time_limit(120s)
  is_finger = each(true, false)
  tab = open_on_phone(390, 600)
  wait(2s)
  for place in 0..4 {
    for wobble in [-28.0, -14.0, 4.0, 20.0, 28.0] {
      (x, y) = spot(tab, (1, place))
      if is_finger {
        tab.finger_down(css(".stage"), x, y)
        tab.finger_move(css(".stage"), x + wobble, y)
        tab.finger_up()
      } else {
        point(tab, x, y)
        tab.pointer_down()
        point(tab, x + wobble, y)
        tab.pointer_up()
      }

      expect tab.attribute(css(".handle[aria-pressed=true]"), "id") == "camel-1-{place}"
      tab.press("escape")
      wait(600ms)
    }
  }
}

test "the slabs fly between the camels, and then the caravans go back to their lanes" {
  tab = open_tab("/")
  pick(tab, (0, 0))
  pick(tab, (1, 0))
  wait(2s)
  tab.click("Cross")

  // Indigo's new M sets off from Henna's camel.
  expect spot(tab, (0, 0)) == (706.0, 323.0)
  wait(3s)
  expect spot(tab, (0, 0)) == (544.0, 203.0) and spot(tab, (1, 0)) == (544.0, 363.0)
}

test "starting over while the slabs are in the air puts everything back" {
  tab = open_tab("/")
  trade(tab, (0, 0), (1, 0))
  wait(200ms)
  tab.click("Start over")
  wait(3s)
  expect slabs(tab) == "SALT MOLE ROPE" and spot(tab, (0, 0)) == (544.0, 203.0)
}

test "the caravans walk to market when every order is filled" {
  tab = open_tab("/")
  trade(tab, (0, 0), (1, 0))
  trade(tab, (1, 0), (2, 2))
  wait(3s)
  expect spot(tab, (2, 0)) == (382.0, 523.0) and tab.count(css(".handle")) == 0
}

test "for someone who asks for less motion, things go straight to their places" {
  tab = open_blank_tab()
  tab.set_reduced_motion(true)
  tab.visit("/")
  trade(tab, (0, 0), (1, 0))
  wait(150ms)
  expect spot(tab, (0, 0)) == (544.0, 203.0)
}

test "a crossing that's made in the middle of a drag ends the drag" {
  tab = open_tab("/")
  wait(2s)
  pick(tab, (0, 0))
  point(tab, 544.0, 363.0)
  tab.pointer_down()
  point(tab, 690.0, 363.0)
  tab.press("c")
  point(tab, 480.0, 363.0)
  tab.pointer_up()
  expect slabs(tab) == "MALT SOLE ROPE" and tab.count(css(".handle[aria-pressed=true]")) == 0
}

test "a dragged camel stays under the pointer, however small the picture is" {
  tab = open_tab("/")
  (width, height) = each((390, 800), (667, 375), (956, 380))
  tab.resize(width, height)
  wait(2s)
  point(tab, 544.0, 203.0)
  tab.pointer_down()
  point(tab, 684.0, 203.0)
  wait(2s)
  expect (spot(tab, (0, 0)).0 - 684.0).abs() < 3.0
}

test "a finger that goes on to scroll the page picks nothing" {
  tab = open_on_phone(390, 600, is_still: false)
  wait(2s)
  tab.finger_down(css(".stage"), 544.0, 523.0)

  // This is too little for the browser to rule out a scroll.
  tab.finger_move(css(".stage"), 562.0, 523.0)
  tab.finger_move(css(".stage"), 570.0, 420.0)
  tab.finger_move(css(".stage"), 570.0, 300.0)
  tab.finger_up()
  wait(2s)
  expect spot(tab, (2, 0)).0 == 544.0 and tab.count(css(".handle[aria-pressed=true]")) == 0
}

test "a drag that's interrupted lets go of its caravan" {
  tab = open_on_phone(390, 600, is_still: false)
  wait(2s)
  tab.finger_down(css(".stage"), 544.0, 523.0)
  tab.finger_move(css(".stage"), 624.0, 523.0)
  tab.cancel_touch()
  wait(2s)
  expect spot(tab, (2, 1)).0 == 706.0
}

test "each route ends at its own stall, even when its caravan has changed lanes" {
  tab = open_tab("/")
  pick(tab, (0, 0))
  pick(tab, (2, 0))
  wait(2s)

  // Jade has moved up to the lane at 445, and its stall is 160 below that.
  route = tab.attribute(css("#route-2"), "d") else panic("no route")
  expect route.starts_with("M 2000 445 ") and route.ends_with(" -100 160")
}
