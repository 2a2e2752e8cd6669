import test_tabs { css, open_tab }
import ./words

with test_tabs

test "the word list can be read and searched" {
  tab = open_tab("/")
  tab.click("Word list")
  expect tab.has_text(css(".words"), "ZONE ZOOM ZOOS")
  tab.type("Find a word", " s?lt ")
  expect tab.texts(css(".words")) == ["SALT SILT"]
  expect tab.texts(css("dialog [role=status]"))[0].starts_with("2 of ")
  tab.type("Find a word", each("salty", "é"))
  expect tab.is_visible("Nothing on the list starts like that.")
}

test "the word list shows just the words that the game accepts, with the newcomers among them" {
  tab = open_tab("/")
  tab.click("Word list")
  expect tab.texts(css("dialog [role=status]"))[0].starts_with("1,931 of 1,931 words")
  expect tab.texts(css(".words")) == [words.all().join(" ")] and tab.count(css(".words *")) == 0
  for (pattern, found) in [
    ("?oor", "BOOR DOOR MOOR POOR"),
    ("T?NG", "TANG TONG"),
    ("wad", "WADE WADI WADS"),
  ] {
    tab.type("Find a word", pattern)
    expect tab.texts(css(".words")) == [found]
  }
}

test "the handbook has the rules and the keys, which do nothing while it's open" {
  tab = open_tab("/")
  tab.click("How to play")
  expect tab.has_text(css("dialog"), "Both words have to be on the list.")
  tab.click("Keys")
  expect tab.is_visible("Slide it left")
  tab.press("g")
  tab.click("Close")
  expect tab.count(css("dialog")) == 0 and tab.is_disabled("Cross")
}

test "the rules say where a phone shows the orders, since it has no stalls" {
  tab = open_tab("/")
  tab.resize(390, 800)
  expect tab.bounding_boxes(css(".wanted")).all(letter => letter.x + letter.width <= 0.0)
  expect tab.texts(css(".strip li b")).first() == "SALT → MALT"
  tab.click("How to play")
  expect tab.has_text(css("dialog"), "after its arrow in the score strip")
}

test "the rules say that gold can still be won after the guide has helped" {
  tab = open_tab("/")
  tab.click("How to play")
  expect tab.has_text(css("dialog"), "starting over puts gold back in reach")
}

test "the rules explain setting a round, links and rivals" {
  tab = open_tab("/")
  tab.click("How to play")
  for phrase in [
    "choose Set a round",
    "That's a friendly",
    "Share copies a link",
    "shortest rival",
  ] {
    expect tab.has_text(css("dialog"), phrase)
  }
}
