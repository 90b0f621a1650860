import test_tabs { css }
import ../player { open_after, timber }

with test_tabs

test "the dam comes before the towns' diesel sets, and is marked when a line holds it back" {
  // Kingsmead's set makes the 1.4 MW that the line can't bring, and Thornby's makes 1.8 MW alone.
  tab = open_after([
    :build([timber(:alderby_kingsmead), :plant(:kingsmead, 1), :plant(:thornby, 1)]),
  ])
  expect tab.texts(css(".merit li span"))
    == ["$4", "Heron Dam", "8.0 of 12.0 MW", "$90", "Town diesel", "3.2 of 4.0 MW"]
  expect tab.texts(css(".merit .held")) == ["8.0 of 12.0 MW"]
}
