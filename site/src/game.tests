// Plays drawn games through the page's own controls, beside a plain model.
import random
import test_tabs { BrowserTab, css }
import ./format
import ./player { cells, open_after, spot, standing }
import ./rules/company { Move }
import ./rules/model { Model }
import ./rules/samples { timber, years }
import ./rules/valley { towns }

with test_tabs

// `past` has the company as it was before each move, and `draft` has the plan after each step.
type Session { tab: BrowserTab, past: List<Model>, now: Model, draft: List<List<Order>> = [] }

fn Session.new(years_run: Size) -> Session {
  var session = Session {
    tab: open_after([Move.build(model.opening)] + years(years_run)),
    past: [Model()],
    now: Model().having(model.opening),
  }

  for _ in 0..years_run { session.move_to(session.now.after_years(1)) }

  session
}

fn Session.orders(self) -> List<Order> { @draft.last() else [] }
fn Session.planned(self) -> Model { @now.having(@orders()) }
fn Session.has_plan(self) -> Bool { @planned() != @now }

fn Session.move_to(edit self, take next: Model) {
  @past.push(replace(edit @now, next))
  @draft = []
}

fn Session.order(edit self, order: Order) {
  planned = @planned()
  match order {
    :plant(place, units) => {
      verb = if units > planned.units[Int(place)] { "Add" } else { "Remove" }
      @tab.press_in(spot(place.title), "enter")
      @tab.click("{verb} a {place.plant?.unit else panic("no plant")}")
    }
    :line(route, wire) => {
      // Picking an empty route plans timber poles, which is a step of its own for Undo.
      @tab.press_in(spot(route.from.title), "enter")
      @tab.press_in(spot(route.title()), "enter")
      if planned.wires[Int(route)] is none { @draft.push(@orders() + [timber(route)]) }
      @tab.click(match (wire, @now.wires[Int(route)]) {
        (some(kind), _) => "{kind.title}"
        (none, some(_)) => "Take it down"
        (none, none) => css(".orders [aria-label$=', {route.title()}']")
      })
    }
  }

  if @now.having(@orders() + [order]) != @planned() { @draft.push(@orders() + [order]) }
}

// Builds the plan if there's money for it, discards it if not, and runs the year if there's none.
fn Session.go_on(edit self) {
  expect @tab.is_enabled("Run the year") == (not @has_plan() and @now.years_run < 30)
  if not @has_plan() {
    @tab.click("Run the year")
    @move_to(@now.after_years(1))
  } else if @now.may_buy(@orders()) {
    price = @now.cash - @planned().cash
    @tab.click(if price == 0 { "Go ahead" } else { "Build for {format.money(price)}" })
    @move_to(@planned())
  } else {
    expect @tab.is_disabled(css(".plan .primary"))
    @tab.click("Discard")
    @draft.push([])
  }
}

fn Session.undo(edit self) {
  @tab.press("ctrl+z")
  if @draft.pop() is none { @now = @past.pop() else Model() }
}

// A reload keeps the moves, and forgets the plan.
fn Session.reload(edit self) {
  @tab.reload()
  @draft = []
}

// The profit and the people with light now, and the cash and the people with light at the end.
fn prospects(company: Model) -> List<Text> {
  (books, ended) = (company.books(), company.after_years(30))
  [
    format.money(books.profit),
    format.count(books.lit.sum()),
    format.money(ended.cash),
    format.count(ended.books().lit.sum()),
  ]
}

fn Session.expect_the_page_to_agree(self) {
  without = prospects(@now)
  expect standing(@tab) == ["{@now.year()} of 30", format.money(@now.cash), without[0], without[1]]

  planned = @planned()
  var figures = List<Text>()
  if @has_plan() {
    for i, promised in prospects(planned) { figures.push("{without[i]} → {promised}") }
  }

  expect @tab.texts(css(".plan .figures")) == figures

  (books, bills) = (planned.books(), cells(@tab))
  width = if [9, 13, 20, 29].has(planned.year()) { 8 } else { 6 }
  expect bills.size == width * towns.size
  for i, town in towns {
    (row, at) = (bills[width * i..width * (i + 1)], Int(town))
    expect row[..3] == [town.title, format.count(planned.people[at]), format.count(books.lit[at])]
    expect row[4..6] == [format.count(books.sold[at]), format.exact_money(70 * books.sold[at])]
    if width == 8 { expect row[7] == format.exact_money(books.compensation[at]) }
  }
}

// A session takes seconds, so there are only a few. Each starts in a different year.
test "the page agrees with a plain model through plans, years, Undo and reloads" {
  set_time_limit(240s)
  years_run = each(0, 5, 8, 9, 14, 20, 24, 28, 29)
  var rng = random.new(years_run)
  var session = Session(years_run)
  for _ in 0..20 {
    roll = rng.below(10)
    if roll == 0 {
      session.reload()
    } else if roll < 3 or session.now.years_run == 30 {
      session.undo()
    } else if roll < 6 {
      session.go_on()
    } else {
      session.order(session.planned().drawn_order(edit rng))
    }

    session.expect_the_page_to_agree()
  }
}
