import test_tabs { css, open_tab }
import ./helpers { pick, trade, win_first_round }

with test_tabs

test "the medal goes by how many crossings were wasted" {
  (wasted, medal, verdict) = each(
    (0, "Gold", "Gold! Home in 2 crossings, which equals the record."),
    (2, "Silver", "Silver! Home in 4 crossings, 2 more than the record."),
    (3, "Bronze", "Bronze! Home in 5 crossings, 3 more than the record."),
  )
  tab = open_tab("/")
  for _ in 0..wasted { trade(tab, (0, 2), (1, 2)) }
  expect tab.count(css(".medal")) == 0
  win_first_round(tab)
  expect tab.texts(css(".medal text")) == [medal, "{wasted + 2}", "crossings"]
  expect tab.texts(css(".prompt")) == [verdict]
}

test "the guide's help costs the gold, even after Undo, until the round is started over" {
  tab = open_tab("/")
  tab.click("Ask the guide")
  tab.click("Cross")
  tab.click("Undo")
  win_first_round(tab)
  expect tab.is_visible(
    "Silver! Home in 2 crossings, which equals the record, with the guide's help."
  )
  tab.click("Start over")
  win_first_round(tab)
  expect tab.has_text(css(".medal"), "Gold")
}

test "a double click on the last Cross doesn't skip the medal" {
  tab = open_tab("/")
  trade(tab, (0, 0), (1, 0))
  pick(tab, (1, 0))
  pick(tab, (2, 2))
  tab.point_at("Cross", 60.0, 20.0)
  tab.double_click("Cross")
  expect tab.has_text(css(".medal"), "Gold")
}

test "watching the record run doesn't cost the gold" {
  tab = open_tab("/")
  trade(tab, (0, 2), (1, 2))
  win_first_round(tab)
  tab.click("Watch the record run")
  tab.click("Back to live")
  for _ in 0..3 { tab.click("Undo") }
  win_first_round(tab)
  expect tab.has_text(css(".medal"), "Gold")
}
