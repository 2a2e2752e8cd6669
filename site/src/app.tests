import test_tabs { css, open_tab }
import ./helpers { slabs }

with test_tabs

test "the first round shows what each caravan carries and what it has been ordered" {
  tab = open_tab("/")
  expect slabs(tab) == "SALT MOLE ROPE"
  expect tab.texts(css(".wanted")).join("") == "MALTPOLEROSE"
  expect tab.texts(css(".strip li b")) == ["SALT → MALT", "MOLE → POLE", "ROPE → ROSE"]
  expect tab.texts(css("#crossings, #record")) == ["0", "2"]
}

test "letters that are already in their places are gold, on the camels and at the market" {
  tab = open_tab("/")
  expect tab.texts(css(".slab.right")).join("") == "ALTOLEROE"
  expect tab.texts(css(".wanted.right")).join("") == "ALTOLEROE"
}

test "random clicks, keys and reloads never break the page" {
  set_time_limit(5m)
  tab = open_tab("/")
  tab.run_random_steps(120)
}
