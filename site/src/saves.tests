// What one tab keeps. two_tabs.tests, refused_saves.tests and old_saves.tests have the rest.
import test_tabs { css, open_blank_tab, open_tab }
import ./helpers { between, bookmark_key, open_round, score, slabs, trade, win_first_round }

with test_tabs

test "a reload resumes the run, and remembers that the guide helped" {
  tab = open_tab("/")
  trade(tab, (0, 0), (1, 0))
  tab.click("Ask the guide")
  tab.reload()
  expect slabs(tab) == "MALT SOLE ROPE"
  trade(tab, (1, 0), (2, 2))
  tab.reload()
  expect tab.has_text(css(".medal"), "Silver")
}

test "a reload doesn't bring back what was undone" {
  tab = open_tab("/")
  trade(tab, (0, 0), (1, 0))
  tab.click(each("Undo", "Start over"))
  tab.reload()
  expect slabs(tab) == "SALT MOLE ROPE"
}

test "a wild card is the same after a reload" {
  tab = open_tab("/")
  tab.click("Rounds")
  tab.click("Draw 4 caravans")
  teams = tab.texts(css(".strip li b"))
  tab.reload()
  expect tab.texts(css(".strip li b")) == teams and teams.size == 4
}

test "a saved crossing that isn't allowed is dropped" {
  forged = each(between((0, 1), (2, 0)), between((0, 0), (3, 0)))
  tab = open_tab("/")
  tab.store(:local, bookmark_key, json.encode(Bookmark { plan: [between((0, 0), (1, 0)), forged] }))

  tab.reload()
  expect slabs(tab) == "MALT SOLE ROPE" and tab.texts(css("#crossings")) == ["1"]
}

test "a save of a round that doesn't exist gives the first round" {
  tab = open_tab("/")
  tab.store(
    :local,
    bookmark_key,
    json.encode(Bookmark { entered: :championship(11) }).replace("11", "12"),
  )
  tab.reload()
  expect slabs(tab) == "SALT MOLE ROPE"
}

test "a look at another round doesn't cost the run that was under way" {
  tab = open_tab("/")
  trade(tab, (0, 0), (1, 0))
  open_round(tab, 2)
  open_round(tab, 1)
  expect slabs(tab) == "MALT SOLE ROPE"
}

test "a save that can't be read is set aside before it's replaced" {
  tab = open_blank_tab()
  tab.store(:local, bookmark_key, "banana")
  tab.visit("/")
  win_first_round(tab)
  tab.reload()
  expect score(tab) == ["2", "2"] and tab.stored(:local, "{bookmark_key}.unread") == "banana"
}
