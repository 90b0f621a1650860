import test_tabs { css, open_tab }
import ../format
import ../player { open_after, spot, standing }
import ../rules/model { Model }
import ../rules/samples { pylons, timber, years }
import ../rules/valley { Route }

with test_tabs

test "a planned line costs nothing until it's built" {
  tab = open_tab("/")
  tab.click(spot("Alderby – Millbeck"))
  expect tab.texts(css(".wires .price")) == ["$1.8M", "$6.8M", "$16.2M"]
  expect tab.texts(css(".wires small")) == ["8 MW · 16.2 Ω", "24 MW · 5.4 Ω", "70 MW · 1.4 Ω"]
  expect tab.count(css(".power-line.planned")) == 1
  expect standing(tab) == ["1 of 30", "$8.0M", "$309k", "2,400"]
  expect tab.is_disabled("Run the year")

  // Millbeck takes 18,122 units, which each bring in $70 and cost $4. Upkeep rises by $72,000.
  tab.click("Build for $1.8M")
  expect standing(tab) == ["1 of 30", "$6.2M", "$1.4M", "5,400"]
  expect tab.count(css(".power-line.planned")) == 0 and tab.is_enabled("Run the year")
}

test "the page says why the year can't be run while there's a plan" {
  tab = open_tab("/")
  tab.press_in(spot("Alderby – Millbeck"), "enter")
  expect tab.screen().contains("Build or discard your plan")
}

test "a plan holds one order for each thing, however often the player changes it" {
  set_time_limit(120s)
  tab = open_tab("/")
  tab.click(spot("Alderby – Millbeck"))
  tab.click("Steel masts")
  tab.click(spot("Alderby – Millbeck"))
  tab.click(spot("Thornby"))
  for _ in 0..3 { tab.click("Add a diesel set") }
  expect tab.is_disabled("Add a diesel set")
  expect tab.texts(css(".orders span"))
    == ["Add 3 diesel sets, Thornby", "Steel masts, Alderby – Millbeck"]
  expect tab.texts(css(".orders b")) == ["$1.8M", "$6.8M"]
  expect tab.is_disabled("You need $640k more")

  tab.click("Leave out: Add 3 diesel sets, Thornby")
  expect tab.is_enabled("Build for $6.8M")
  tab.click("Discard")
  expect tab.count(css(".plan")) == 0 and tab.count(css(".power-line")) == 1
}

test "Undo steps back through the plan before it touches the past" {
  tab = open_after(years(1))
  tab.click(spot("Alderby – Millbeck"))
  tab.click("Steel masts")
  tab.click("Undo")
  expect tab.is_visible("Build for $1.8M")
  tab.click("Undo")
  expect tab.count(css(".plan")) == 0 and standing(tab)[0] == "2 of 30"
}

test "Undo brings back a plan's last order once it's left out, and doesn't take back a year" {
  tab = open_after(years(1))
  tab.click(spot("Alderby – Millbeck"))
  tab.click("Leave out: Timber poles, Alderby – Millbeck")
  expect tab.count(css(".plan")) == 0
  tab.click("Undo")
  expect tab.is_visible("Build for $1.8M") and standing(tab)[0] == "2 of 30"
}

test "Undo brings back a plan that was discarded, and doesn't take back a year" {
  tab = open_after(years(1))
  tab.click(spot("Alderby – Millbeck"))
  tab.click("Discard")
  tab.click("Undo")
  expect standing(tab)[0] == "2 of 30" and tab.is_visible("Build for $1.8M")
}

test "Undo takes back any one change to a plan, and nothing else" {
  (selected, control) = each(
    ("Alderby", "Add a diesel set"),
    ("Heron Dam", "Remove a dam turbine"),
    ("Heron Dam – Alderby", "Steel masts"),
    ("Heron Dam – Alderby", "Take it down"),
    ("Alderby", "Leave out: Timber poles, Alderby – Millbeck"),
    ("Alderby", "Discard"),
  )

  tab = open_after(years(28))
  for title in ["Alderby – Millbeck", "Alderby – Thornby", selected] {
    tab.press_in(spot(title), "enter")
  }

  (orders, before) = (tab.texts(css(".orders li")), standing(tab))
  tab.click(control)
  expect tab.texts(css(".orders li")) != orders
  tab.click("Undo")
  expect tab.texts(css(".orders li")) == orders and standing(tab) == before
}

test "taking down the only line is free, and leaves just the dam's upkeep" {
  tab = open_tab("/")
  tab.click(spot("Heron Dam – Alderby"))
  tab.click("Take it down")
  tab.click("Go ahead")
  expect standing(tab) == ["1 of 30", "$8.0M", "−$600k", "0"]
}

test "the preview gives a trade-in and the price after it, and Undo brings back the old wire" {
  tab = open_tab("/")
  tab.click(spot("Heron Dam – Alderby"))
  tab.click("Steel masts")
  expect tab.texts(css(".orders b, .orders small")) == ["$4.3M", "The trade-in takes off $300k."]
  tab.click("Build for $4.3M")
  expect standing(tab) == ["1 of 30", "$3.7M", "$174k", "2,400"]

  tab.click("Timber poles")
  expect tab.texts(css(".orders b, .orders small")) == ["$60k", "The trade-in takes off $1.1M."]
  expect tab.is_enabled("Build for $60k")
  for _ in 0..2 { tab.click("Undo") }
  expect standing(tab)[1] == "$8.0M" and tab.texts(css(".wires .price"))[0] == "Built"
}

test "trying several wires in one plan earns one trade-in, and only taking it down earns none" {
  tab = open_tab("/")
  tab.click(spot("Heron Dam – Alderby"))
  tab.click("Great pylons")
  expect tab.is_disabled("You need $2.5M more")
  tab.click("Take it down")
  expect tab.texts(css(".orders b, .orders small")) == ["$0"]
  tab.click("Steel masts")
  expect tab.texts(css(".orders b, .orders small")) == ["$4.3M", "The trade-in takes off $300k."]
  expect tab.is_enabled("Build for $4.3M")
}

test "a plan that's only affordable with its trade-in can be built, and opens again" {
  tab = open_tab("/")
  for title in ["Heron Dam – High Fold", "High Fold – Millbeck", "Heron Dam – Alderby"] {
    tab.press_in(spot(title), "enter")
  }

  tab.click("Steel masts")
  expect tab.texts(css(".orders b, .orders small"))
    == ["$2.0M", "$4.3M", "The trade-in takes off $300k.", "$1.5M"]
  tab.click("Build for $7.8M")
  expect standing(tab)[1] == "$240k"
  tab.reload()
  expect standing(tab)[1] == "$240k" and tab.count(css(".power-line")) == 3
  expect tab.count(css(".notice")) == 0
}

test "a trade-in that covers the new wire takes off just its price" {
  tab = open_after(years(8) + [:build([pylons(:heron_alderby)])])
  tab.click(spot("Heron Dam – Alderby"))
  tab.click("Timber poles")
  expect tab.texts(css(".orders b, .orders small")) == ["$0", "The trade-in takes off $1.2M."]
  expect standing(tab)[1] == "$2.1M"
  tab.click("Go ahead")
  expect standing(tab)[1] == "$2.1M" and tab.texts(css(".wires .price"))[0] == "Built"
}

test "a distant place offers its routes once it's selected" {
  tab = open_tab("/")
  expect tab.count(spot("Saltmouth – Gull Point")) == 0
  tab.click(spot("Gull Point"))
  expect tab.count(spot("Saltmouth – Gull Point")) == 1
}

test "two tabs share one company, and can't spend the same money twice" {
  (one, other) = (open_tab("/"), open_tab("/"))
  one.click(spot("Sunny Bank"))
  other.click(spot("Gull Point"))
  one.click("Add a solar field")
  other.click("Add a gas turbine")
  one.click("Build for $8.0M")
  expect other.count(css(".plan")) == 0
  expect standing(other)[1] == "$0"
}

test "nothing can be planned once the years are over" {
  tab = open_after(years(30))
  tab.click(spot("Heron Dam"))
  expect tab.count(css(".plus, .units")) == 0
}

test "the preview's figures are the ones that come true" {
  set_time_limit(120s)
  tab = open_tab("/")
  tab.click(spot("Alderby – Millbeck"))
  expect tab.is_visible("Profit (+$1.1M)")
  expect tab.texts(css(".figures .gain"))[..2] == ["$1.4M", "5,400"]
  figures = tab.texts(css(".figures"))
  expect figures[..2] == ["$309k → $1.4M", "2,400 → 5,400"]
  expect tab.texts(css(".network .tag text")) == ["5.4", "was 2.4", "3.0"]

  promised = tab.texts(css(".figures b"))
  tab.click("Build for $1.8M")
  for _ in 0..30 { tab.click("Run the year") }
  expect [standing(tab)[1], standing(tab)[3]] == promised[2..]
}

// The page's solver is Wasm, and the model's is native.
test "with every route strung, the preview agrees with a plain model through every storm" {
  set_time_limit(240s)
  tab = open_tab("/")
  for route in Route.all {
    tab.press_in(spot(route.from.title), "enter")
    tab.press_in(spot(route.title()), "enter")
  }

  ended = Model().having(Route.all.map(timber)).after_years(30)
  expect tab.texts(css(".figures b"))[2..]
    == [format.money(ended.cash), format.count(ended.books().lit.sum())]
}
