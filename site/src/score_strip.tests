import test_tabs { css, open_tab }
import ./helpers { open_round }

with test_tabs

test "a tablet has room for the record beside four caravans" {
  tab = open_tab("/")
  tab.resize(768, 1024)
  open_round(tab, 12)
  (strip, record) = (tab.bounding_box(css(".strip")), tab.bounding_box(css("#record")))
  expect record.x + record.width <= strip.x + strip.width
}
