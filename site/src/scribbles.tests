import test_tabs { BrowserTab, css, open_tab }
import ./helpers { remark, spot, win_first_round }

with test_tabs

fn is_beside(point: Str, slab: (F64, F64)) -> Bool {
  numbers = point.trim().split(' ').list().map(number => number.to_float() else panic("no number"))
  (numbers[0] - slab.0).abs() < 48.0 and (numbers[1] - slab.1).abs() < 48.0
}

// Whether the shaft of the numbered arrow runs from one camel's slab to another's.
fn points(tab: BrowserTab, number: Int, from: (Int, Int), to: (Int, Int)) -> Bool {
  path = tab.attribute(css("#hop-{number} .line"), "d") else panic("no path")
  shaft = path.split('M').list()[1].split('L').list()
  is_beside(shaft[0], spot(tab, from)) and is_beside(shaft[shaft.size - 1], spot(tab, to))
}

test "the most traveled letter's route is drawn a hop at a time, from camel to camel" {
  tab = open_tab("/")
  win_first_round(tab)
  tab.click("Slow replay")
  tab.type("Moment", "40")
  expect tab.count(css(".scribbled-route")) == 2 and tab.count(css(".hop")) == 0
  tab.type("Moment", "100")
  expect tab.texts(css(".hop")) == ["1"]
  tab.type("Moment", "200")
  expect points(tab, 1, (0, 0), (1, 0)) and points(tab, 2, (1, 0), (2, 2))
  expect remark(tab)
    == "Just look at the route of that S: from Indigo to Henna to Jade."
      + " It changed camels twice, and never once complained."
}

test "any letter that moved can be followed" {
  tab = open_tab("/")
  win_first_round(tab)
  tab.click("Slow replay")
  expect tab.texts(css(".follow button")) == ["S", "M", "P"]
  tab.click("P from Jade camel 3")
  tab.type("Moment", "200")
  expect tab.count(css(".hop")) == 1 and points(tab, 1, (2, 2), (1, 0))
}
