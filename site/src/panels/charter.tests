import test_tabs { css }
import ../player { open_after, spot, standing }
import ../rules/replay { Replay }
import ../rules/samples { winning_game, winning_orders, years }
import ../rules/valley
import ../rules/works { Works }

with test_tabs

test "all three goals can be met" {
  tab = open_after(winning_game(30) + years(1))
  expect tab.name_of(css(".charter .stars")) == "3 of 3 stars"
  expect tab.texts(css(".verdict")) == ["The valley can be seen from space."]
  expect Goal.towns.target == valley.towns.size
  expect tab.texts(css(".tally"))[1..] == ["104,484 of 100,000", "$433.5M of $300.0M"]
  expect tab.count(css(".notice")) == 0

  fallen = [9, 13, 20, 29].map(year => {
    var company = Replay(winning_game(year)).company
    company.run_year().flows.outage?.route
  })

  expect fallen
    == [some(:saltmouth_gull), some(:saltmouth_gull), some(:heron_alderby), some(:slatewell_falls)]
}

test "the winning game trades in six wires" {
  var owned = Works(), trade_ins = List<Int>()
  for year in 1..=30 {
    orders = winning_orders(year)
    for order in orders {
      if owned.trade_in_for(order) > 0 { trade_ins.push(owned.trade_in_for(order)) }
    }

    owned = owned.after(orders)
  }

  expect trade_ins == [300_000, 375_000, 1_710_000, 350_000, 500_000, 475_000]
  expect trade_ins.sum() == 3_710_000
}

test "a company that builds nothing meets no goal, and can play again" {
  tab = open_after(years(29))
  tab.click(spot("Alderby"))
  tab.click("Run the year")
  expect tab.texts(css("aside h2"))[0] == "Thirty years on"
  expect tab.name_of(css(".charter .stars")) == "0 of 3 stars"
  expect tab.texts(css(".verdict")) == ["The candle makers have nothing to fear from you."]
  expect tab.is_disabled("Run the year")

  // The line's 8 MW lights 5,063 people, at 1,580 W each.
  expect tab.texts(css(".tally"))[..2] == ["0 of 8", "5,063 of 100,000"]
  tab.click("Play again")
  tab.click("Start over")
  expect tab.texts(css(".tally")) == ["1 of 8", "2,400 of 100,000", "$8.0M of $300.0M"]
}

test "starting over in the middle asks first" {
  tab = open_after(years(4))
  tab.click("New game")
  tab.click("Keep playing")
  expect standing(tab)[0] == "5 of 30"
  tab.click("New game")
  tab.click("Start over")
  expect standing(tab)[0] == "1 of 30"
}

test "Play again doesn't erase a finished game until the player agrees" {
  tab = open_after(years(30))
  tab.click("Play again")
  tab.reload()
  expect standing(tab)[0] == "30 of 30"
}

test "a company that stops buying after year 24 meets just one goal" {
  tab = open_after(winning_game(24) + years(7))
  expect tab.texts(css(".tally")) == ["7 of 8", "94,268 of 100,000", "$451.7M of $300.0M"]
  expect tab.name_of(css(".charter .stars")) == "1 of 3 stars"
  expect tab.texts(css(".verdict")) == ["It’s a respectable little company."]
}
