import test_tabs { css, open_tab }
import ./helpers { cross_to, remark, score, trade }

with test_tabs

test "the commentator calls each crossing, and the list keeps those that stand" {
  tab = open_tab("/")
  expect remark(tab).contains("The record is 2 crossings,")
  expect tab.is_visible("No crossings yet. The camels are stretching.")

  trade(tab, (1, 0), (0, 0))
  expect remark(tab)
    == "SALT and MOLE meet nose to nose, and walk on as MALT and SOLE."
      + " That's just what Indigo's buyer ordered."
  trade(tab, (0, 1), (1, 1))
  expect tab.texts(css(".change")) == ["SALT › MALT", "MOLE › SOLE", "MALT › MOLT", "SOLE › SALE"]

  tab.click("Undo")
  expect remark(tab).contains("struck from the score")
  expect tab.texts(css(".change")) == ["SALT › MALT", "MOLE › SOLE"]
}

test "a crossing that was taken back doesn't count as a change of camels" {
  tab = open_tab("/")
  trade(tab, (0, 0), (1, 0))
  trade(tab, (0, 0), (1, 0))
  tab.click("Undo")
  trade(tab, (1, 0), (2, 2))
  expect remark(tab).contains("The S has now changed camels twice, hitching a ride with Henna")
}

test "the commentator notes a meeting of tails, and two orders that are filled at once" {
  tab = open_tab("/?from=SALT-MOLE-MOOD-HILL&to=MALT-SOLE-HOOD-MILL")
  expect score(tab) == ["0", "2"]
  cross_to(tab, "SALE MOLT MOOD HILL")
  expect remark(tab).starts_with("SALT and MOLE brush tail to tail, and walk on as SALE and MOLT.")
  tab.click("Undo")
  cross_to(tab, "MALT SOLE MOOD HILL")
  expect remark(tab)
    == "SALT and MOLE meet nose to nose, and walk on as MALT and SOLE."
      + " Two orders filled in one crossing!"

  cross_to(tab, "MALT SOLE HOOD MILL")
  expect tab.has_text(css(".medal"), "Gold")
  tab.click("Next round")
  expect tab.has_text(css("#fixture"), "Wild card") and tab.count(css(".strip li")) == 4
}
