import test_tabs { css, open_tab }

with test_tabs

test "the valley is lit for the chosen time of day" {
  tab = open_tab("/")
  expect tab.count(css(".time-evening .scenery")) == 1
  tab.click("Night")
  expect tab.count(css(".time-night .scenery")) == 1
}
