import test_tabs { css }
import ../player { open_after, spot, timber }

with test_tabs

test "a junction lists what enters and what leaves, and the two agree" {
  tab = open_after([:build([timber(:heron_thornby), timber(:alderby_thornby)])])
  tab.click(spot("Alderby"))
  expect tab.texts(css("[aria-label=In] dt")) == ["In", "Heron Dam"]
  expect tab.texts(css("[aria-label=In] dd")) == ["2.6 MW", "2.6"]
  expect tab.texts(css("[aria-label=Out] dt")) == ["Out", "Used here", "Thornby"]
  expect tab.texts(css("[aria-label=Out] dd")) == ["2.6 MW", "2.4", "0.2"]
  expect tab.is_visible("All its 2,400 people have light, and 120 more are coming.")
}

test "a line can be chosen from the keyboard, and says which way its power goes" {
  tab = open_after([:build([timber(:fold_alderby)])])
  tab.press_in(spot("High Fold – Alderby"), "enter")
  expect tab.is_visible("14 km. It carries 1.0 of its 8.0 MW toward High Fold.")
  tab.click("Close")
  expect tab.count(css(".inspector")) == 0
}

test "a town that's partly lit says how many have light, and what more diesel would cost" {
  tab = open_after([:build([:plant(:kingsmead, 1)])])
  tab.click(spot("Kingsmead"))
  expect tab.is_visible("2,000 of its 7,000 people have light, and 100 more are coming.")
  expect tab.texts(css("[aria-label=In] dt")) == ["In", "Made here"]
  expect tab.is_visible("1 of 3 diesel sets")
  expect tab.has_text(css(".units small"), "Each is 2 MW for $600k, and runs at $90 a unit.")
}
