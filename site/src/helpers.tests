import json
import test_tabs { BrowserTab, css, open_blank_tab }
import ./field { Camel, Crossing }
import ./logbook { Logbook }
import ./run { Run }

// Links to round 1, and to friendlies whose records are 3 and 1.
pub const first_round = "/?from=SALT-MOLE-ROPE&to=MALT-POLE-ROSE"
pub const gold_sand_tent = "/?from=gold-sand-tent&to=sold-tang-dent"
pub const salt_salt_mole = "/?from=SALT-SALT-MOLE&to=SALT-MALT-SOLE"

// Where the logbook is saved. This isn't taken from saves.stet, so that a change there is noticed.
pub const bookmark_key = "dunes.bookmark"

// Each camel is written as (caravan, place).
pub fn between(first: (Int, Int), second: (Int, Int)) -> Crossing {
  Crossing {
    first: Camel { caravan: first.0, place: first.1 },
    second: Camel { caravan: second.0, place: second.1 },
  }
}

// Each choice picks one of the crossings that are allowed at its turn.
pub fn wander(take attempt: Run, choices: [u8]) -> Run {
  for choice in choices {
    allowed = attempt.field().allowed_crossings()
    expect attempt.cross(allowed[Int(choice) % allowed.size])
  }

  attempt
}

// A phone that `is_still` asks for less motion, so things go straight to their places.
pub fn open_on_phone(
  width: Int,
  height: Int,
  is_still: Bool = true,
  browser: Str = "tab",
) -> BrowserTab {
  tab = open_blank_tab(browser: browser)
  tab.add_touch_screen()
  tab.set_reduced_motion(is_still)
  tab.resize(width, height)
  tab.visit("/")
  tab
}

// The letters that are drawn on the camels, as words.
pub fn slabs(tab: BrowserTab) -> Text {
  tab.texts(css(".slab")).chunks(4).map(letters => letters.join("")).join(" ")
}

pub fn pick(tab: BrowserTab, camel: (Int, Int)) { tab.click(css("#camel-{camel.0}-{camel.1}")) }

pub fn trade(tab: BrowserTab, first: (Int, Int), second: (Int, Int)) {
  pick(tab, first)
  pick(tab, second)
  tab.click("Cross")
}

// Where a camel's slab is drawn.
pub fn spot(tab: BrowserTab, camel: (Int, Int)) -> (F64, F64) {
  transform =
    tab.attribute(css(".load-{camel.0 * 4 + camel.1} .slab"), "transform") else panic("no slab")
  numbers = transform.replace("translate(", "").replace(")", "").split(' ').list()
  (numbers[0].to_float() else panic("no x"), numbers[1].to_float() else panic("no y"))
}

pub fn remark(tab: BrowserTab) -> Text { tab.texts(css("#remark")).join("") }

pub fn win_first_round(tab: BrowserTab) {
  trade(tab, (0, 0), (1, 0))
  trade(tab, (1, 0), (2, 2))
}

pub fn open_round(tab: BrowserTab, number: Int) {
  tab.click("Rounds")
  tab.click(css("#round-{number}"))
}

// Plays round 11 as far as TAME WIND PATH SEAL, where trading the A for the I equals the record.
pub fn make_six_of_seven_crossings(tab: BrowserTab) {
  open_round(tab, 11)
  for (first, second) in [
    ((0, 3), (2, 0)),
    ((0, 0), (3, 3)),
    ((0, 2), (3, 3)),
    ((2, 3), (3, 0)),
    ((2, 2), (3, 0)),
    ((0, 2), (2, 0)),
  ] {
    trade(tab, first, second)
  }
}

pub fn score(tab: BrowserTab) -> List<Text> { tab.texts(css(".strip dd")) }

pub fn notice(tab: BrowserTab) -> Text { tab.texts(css(".toast")).join("") }

pub fn warns_of_saving(tab: BrowserTab) -> Bool { tab.has_text(css("body"), "couldn't be saved") }

// Everything that the browser has saved.
pub fn saved(tab: BrowserTab) -> List<(Text, Text?)> {
  tab.stored_keys(:local).sorted().map(key => (key, tab.stored(:local, key)))
}

pub fn stored_logbook(tab: BrowserTab) -> Logbook {
  json.decode_saved<Logbook>(tab.stored(:local, bookmark_key) else panic("no save"))
}

pub fn set_a_round(tab: BrowserTab, typed: Str) {
  tab.click("Rounds")
  tab.click("Set a round")
  tab.type(css("dialog input"), typed)
  tab.press("enter")
}

// Makes the crossing that leaves the caravans with these words.
pub fn cross_to(tab: BrowserTab, words: Str) {
  now = slabs(tab)
  [a, b] = List.filled_by(now.size, i => Int(i)).filter(i => now[i] != words[i])
    else panic("{words} isn't one crossing from {now}")
  trade(tab, (a / 5, a % 5), (b / 5, b % 5))
  expect slabs(tab) == words
}

pub fn verdict(tab: BrowserTab) -> Text { tab.texts(css("#verdict")).join("") }
