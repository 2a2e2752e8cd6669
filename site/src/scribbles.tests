import test_tabs { BrowserTab, css, open_tab }
import ./helpers { make_six_of_seven_crossings, remark, slabs, spot, trade, win_first_round }

with test_tabs

fn is_beside(point: Str, slab: (F64, F64)) -> Bool {
  numbers = point.trim().split(' ').list().map(number => number.to_float() else panic("no number"))
  (numbers[0] - slab.0).abs() < 48.0 and (numbers[1] - slab.1).abs() < 48.0
}

// The points of an arrow, without those of its head.
fn shaft(tab: BrowserTab, arrow: Str) -> List<Text> {
  path = tab.attribute(css("{arrow} .line"), "d") else panic("no path")
  path.split('M').list()[1].split('L').list().map(point => "{point}")
}

// Whether the numbered arrow runs from one camel's slab to another's.
fn points(tab: BrowserTab, number: Int, from: (Int, Int), to: (Int, Int)) -> Bool {
  hop = shaft(tab, "#hop-{number}")
  is_beside(hop[0], spot(tab, from)) and is_beside(hop[hop.size - 1], spot(tab, to))
}

test "the most traveled letter's route is drawn a hop at a time, from camel to camel" {
  tab = open_tab("/")
  win_first_round(tab)
  tab.click("Slow replay")
  tab.type("Moment", "40")
  expect tab.count(css(".scribbled-route")) == 2 and tab.count(css(".hop, .hop-number")) == 0
  tab.type("Moment", "100")
  expect tab.count(css(".hop")) == 1 and tab.texts(css(".hop-number")) == ["1"]
  tab.type("Moment", "200")
  expect points(tab, 1, (0, 0), (1, 0)) and points(tab, 2, (1, 0), (2, 2))
  expect remark(tab)
    == "Just look at the route of that S: from Indigo to Henna to Jade."
      + " It changed camels twice, and never once complained."
}

test "any letter that moved can be followed" {
  tab = open_tab("/")
  win_first_round(tab)
  tab.click("Slow replay")
  expect tab.texts(css(".follow button")) == ["S", "M", "P"]
  tab.click("P from Jade camel 3")
  tab.type("Moment", "200")
  expect tab.count(css(".hop")) == 1 and points(tab, 1, (2, 2), (1, 0))
  expect remark(tab)
    == "Just look at the route of that P: from Jade to Henna."
      + " It changed camels once, and never once complained."
}

test "the scribbled routes are those of the two caravans that meet" {
  tab = open_tab("/")
  win_first_round(tab)
  tab.click("Slow replay")
  tab.type("Moment", "140")
  for (caravan, lane_y) in [(1, 445.0), (2, 605.0)] {
    route = shaft(tab, "#scribbled-route-{caravan}")
    expect is_beside(route[0], (1060.0, lane_y))
    expect is_beside(route[route.size / 2], (700.0, 525.0))
  }
}

fn replay_round_11() -> BrowserTab {
  tab = open_tab("/")
  make_six_of_seven_crossings(tab)
  trade(tab, (0, 1), (1, 1))
  tab.click("Slow replay")
  tab
}

test "the P's journey isn't drawn over the M of MATH or the N of WIND" {
  tab = replay_round_11()
  tab.click("P from Indigo camel 1")
  tab.type("Moment", "540")
  expect slabs(tab) == "TAPE WIND MATH SEAL" and tab.count(css(".hop")) == 2

  // Whatever comes later in an SVG is drawn on top.
  expect tab.texts(css(".load-6, .load-8")) == ["N", "M"]
  expect tab.count(css(".load-6 ~ .hop, .load-8 ~ .hop, .load-8 ~ .followed")) == 0
  expect points(tab, 1, (0, 0), (3, 3)) and points(tab, 2, (3, 3), (0, 2))
}

test "at any moment, nothing is drawn over a slab or a stall, and no slab hides a hop's number" {
  set_time_limit(120s)
  tab = replay_round_11()
  for letter in ["P from Indigo camel 1", "M from Indigo camel 4", "E from Jade camel 1"] {
    tab.click(letter)
    for moment in 160..=700 by 36 {
      tab.type("Moment", "{moment}")
      expect tab.count(css(".stage :has(.letter) ~ :not(:has(.letter))")) == 0
      salts = tab.bounding_boxes(css(".salt"))
      for number in tab.bounding_boxes(css(".hop-number circle")) {
        expect not salts.any(salt => salt.overlaps(number))
      }
    }
  }
}
