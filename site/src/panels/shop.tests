import test_tabs { css, open_tab }
import ../player { open_after, spot, standing }
import ../rules/samples { pylons, years }

with test_tabs

test "the wire buttons show the prices after a trade-in, or in full once the line is gone" {
  tab = open_tab("/")
  tab.click(spot("Heron Dam – Alderby"))
  for choice in ["Timber poles", "Great pylons", "Take it down"] {
    tab.click(choice)
    expect tab.texts(css(".wires .price")) == ["Built", "$4.3M", "$10.5M"]
  }

  tab.click("Go ahead")
  expect standing(tab)[1] == "$8.0M"
  expect tab.texts(css(".wires .price")) == ["$1.2M", "$4.6M", "$10.8M"]
}

test "timber that a trade-in makes free isn't called built" {
  tab = open_after(years(8) + [:build([pylons(:heron_alderby)])])
  tab.click(spot("Heron Dam – Alderby"))
  expect tab.texts(css(".wires .price")) == ["$0", "$1.9M", "Built"]
}
