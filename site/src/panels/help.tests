import test_tabs { css, open_tab }

with test_tabs

test "the lesson's pylons cut the town's supply, as its words say" {
  tab = open_tab("/")
  tab.click("How it works")
  expect tab.texts(css(".lesson .tag")) == ["20.0", "0.0"]

  // The way over the hill has 10 ohms, and the direct way 12, so that carries 10/12 of 8 MW.
  tab.click("Add great pylons from the dam to the hill")
  expect tab.texts(css(".lesson .tag")) == ["6.7", "8.0", "8.0"]
  expect tab.is_visible("The town gets 14.7 of its 20.0 MW.")
  tab.click("Back to the valley")
  expect tab.count(css(".lesson")) == 0
}

test "the help gives both rules for a shortage" {
  tab = open_tab("/")
  tab.click("How it works")
  expect tab.has_text(css(".help"), "a town has first call on its own diesel")
  expect tab.has_text(
    css(".help"),
    "at least a quarter of its demand, or else the largest fraction",
  )
  expect tab.has_text(css(".help"), "the rest goes wherever the most can get through")
}

test "the help explains storms" {
  tab = open_tab("/")
  tab.click("How it works")
  for words in ["years 9, 13, 20 and 29", "60 days and steel for 30", "a tenth", "$200 for each"] {
    expect tab.has_text(css(".help"), words)
  }
}

test "the help explains trade-ins" {
  tab = open_tab("/")
  tab.click("How it works")
  expect tab.has_text(
    css(".help"),
    "a quarter of the old wire’s full price comes off the new one’s, down to $0",
  )
  expect tab.has_text(css(".help"), "Upkeep is 4% a year of each thing’s full price")
}
