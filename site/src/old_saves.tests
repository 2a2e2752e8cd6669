// What earlier builds of the page saved still opens.
import json
import test_tabs { BrowserTab, css, open_blank_tab, open_tab }
import ./helpers {
  between, bookmark_key, cross_to, notice, open_round, salt_salt_mole, score, slabs,
}
import ./logbook { Bookmark }

with test_tabs

test "a run that was saved as a lone bookmark is resumed, and kept" {
  tab = open_tab("/")
  tab.store(:local, bookmark_key, json.encode(Bookmark {
    entered: :championship(1),
    plan: [between((1, 1), (2, 1))],
  }))

  tab.reload()
  expect slabs(tab) == "BEAD TILE RACE"
  open_round(tab, 1)
  tab.reload()
  open_round(tab, 2)
  expect slabs(tab) == "BEAD TILE RACE"
}

test "saves from before there were friendlies still open, and a link leaves them whole" {
  tab = open_tab("/")
  tab.store(
    :local,
    bookmark_key,
    `{"stet_version":2,"last_played":{"championship":1},"begun":[{"entered":{"championship":1},"plan":[{"first":{"caravan":1,"place":1},"second":{"caravan":2,"place":1}}],"was_guided":true}]}`,
  )
  tab.store(:local, "dunes.cabinet", `{"best":{"The Salt Mine Gate":"gold"}}`)
  tab.reload()
  expect slabs(tab) == "BEAD TILE RACE"
  tab.visit("{salt_salt_mole}&run=2131")
  tab.click("Rounds")
  expect tab.is_visible("1 of 12 rounds won, 1 with gold")
  tab.click(css("#round-2"))
  expect slabs(tab) == "BEAD TILE RACE"
}

// A friendly's medal is saved under its words, and the check of saved types can't see how.
test "a friendly's medal is found under the name that it has been saved by" {
  tab = open_tab(salt_salt_mole)
  tab.store(:local, "dunes.cabinet", `{"best":{"SALT SALT MOLE to SALT MALT SOLE":"silver"}}`)
  tab.click("Rounds")
  expect tab.texts(css(".friendly .won")) == ["Silver"]
}

test "a wild card that was begun with the first edition resumes, and may take a new short cut" {
  tab = open_tab("/")
  tab.store(
    :local,
    bookmark_key,
    `{"stet_version":2,"last_played":{"wild_card":[14893,3]},"begun":[{"entered":{"wild_card":[14893,3]},"plan":[{"first":{"caravan":1,"place":0},"second":{"caravan":2,"place":0}}],"was_guided":false}],"friendlies":[]}`,
  )
  tab.reload()
  expect slabs(tab) == "LOON LATE ROSE" and score(tab) == ["1", "2"]
  open_round(tab, 1)
  tab.click("Rounds")
  tab.click("Back to Uncharted Dune 3-14893")
  tab.click("Undo")
  for words in ["LOON SATE LORE", "SOON LATE LORE"] { cross_to(tab, words) }
  expect tab.texts(css(".medal text")) == ["Gold", "2", "crossings"]
}

// The last build with the first edition saved these. SEAR HATE GIVE has a gold run, a rival and a
// record of 5. COOS LOVE MATH BEAN has that record too, and a crossing that the guide lined up.
fn open_with_early_friendlies(address: Str) -> BrowserTab {
  tab = open_blank_tab()
  tab.store(
    :local,
    bookmark_key,
    `{"stet_version":2,"last_played":{"friendly":{"start":{"letters":"Q09PU0xPVkVNQVRIQkVBTg=="},"orders":{"letters":"Qk9PVENPVkVNQVNITEVBTg=="},"record":5}},"begun":[{"entered":{"friendly":{"start":{"letters":"U0VBUkhBVEVHSVZF"},"orders":{"letters":"R0VBUlNJVEVIQVZF"},"record":5}},"plan":[{"first":{"caravan":0,"place":3},"second":{"caravan":1,"place":2}},{"first":{"caravan":1,"place":1},"second":{"caravan":2,"place":1}},{"first":{"caravan":0,"place":0},"second":{"caravan":1,"place":0}},{"first":{"caravan":0,"place":3},"second":{"caravan":1,"place":2}},{"first":{"caravan":0,"place":0},"second":{"caravan":2,"place":0}}],"was_guided":false},{"entered":{"friendly":{"start":{"letters":"Q09PU0xPVkVNQVRIQkVBTg=="},"orders":{"letters":"Qk9PVENPVkVNQVNITEVBTg=="},"record":5}},"plan":[{"first":{"caravan":2,"place":0},"second":{"caravan":3,"place":0}}],"was_guided":true}],"friendlies":[{"start":{"letters":"U0VBUkhBVEVHSVZF"},"orders":{"letters":"R0VBUlNJVEVIQVZF"},"record":5},{"start":{"letters":"R09MRFNBTkRURU5U"},"orders":{"letters":"U09MRFRBTkdERU5U"},"record":3},{"start":{"letters":"Q09PU0xPVkVNQVRIQkVBTg=="},"orders":{"letters":"Qk9PVENPVkVNQVNITEVBTg=="},"record":5}]}`,
  )
  tab.store(:local, "dunes.cabinet", `{"best":{"SEAR HATE GIVE to GEAR SITE HAVE":"gold"}}`)
  tab.store(
    :local,
    "dunes.rivals",
    `{"challenges":[{"entered":{"friendly":{"start":{"letters":"U0VBUkhBVEVHSVZF"},"orders":{"letters":"R0VBUlNJVEVIQVZF"},"record":5}},"crossings":"1423-2232-1121-1423-1131"}]}`,
  )
  tab.visit(address)
  tab
}

test "a friendly that a new word makes shorter resumes with its run and its help" {
  tab = open_with_early_friendlies("/")
  expect slabs(tab) == "COOS LOVE BATH MEAN" and score(tab) == ["1", "3"] and notice(tab) == ""
  tab.click("Undo")
  for words in ["COOT LOVE MASH BEAN", "LOOT COVE MASH BEAN", "BOOT COVE MASH LEAN"] {
    cross_to(tab, words)
    tab.reload()
  }

  expect tab.texts(css(".medal text")) == ["Silver", "3", "crossings"]
}

test "an early friendly is listed once, in its place, and has its true record, medal and rival" {
  is_linked = each(false, true)
  tab = open_with_early_friendlies(
    if is_linked { "/?from=SEAR-HATE-GIVE&to=GEAR-SITE-HAVE" } else { "/" }
  )
  tab.click("Rounds")
  expect tab.texts(css(".friendly b")).map(title => title.first_bytes(4)).join(" ")
    == "COOS GOLD SEAR"
  expect tab.texts(css(".friendly small, .won")) == ["record 3", "record 3", "record 3", "Gold"]
  tab.click(
    if is_linked { css("dialog header button") } else { css(".friendly:last-child .round") }
  )
  expect score(tab) == ["5", "3", "5"] and notice(tab) == ""
  expect tab.texts(css(".medal text")) == ["Silver", "5", "crossings"]
}

test "an early friendly is removed with its run, its medal and its rival" {
  tab = open_with_early_friendlies("/")
  for label in ["Rounds", "Remove SEAR HATE GIVE to GEAR SITE HAVE", "Remove"] { tab.click(label) }
  tab.visit("/?from=SEAR-HATE-GIVE&to=GEAR-SITE-HAVE")
  expect score(tab) == ["0", "3"]
  tab.click("Rounds")
  expect tab.count(css(".friendly")) == 3 and tab.count(css(".won")) == 0
}

test "two tabs that opened the same early save share that friendly's run" {
  (first, second) = (open_with_early_friendlies("/"), open_tab("/"))
  cross_to(first, "COOS MOVE BATH LEAN")
  cross_to(second, "MOOS COVE BATH LEAN")
  expect score(first) == ["3", "3"] and score(second) == ["3", "3"]
}
