// The company over its thirty years. A game is a list of moves, and everything follows from those.
import json { Json }
import ./calendar { Year, last_year }
import ./census { Census, first_census, lists_the_towns }
import ./report { Report }
import ./valley
import ./works { Order, Works }
import ./year_flows

pub const starting_cash = 8_000_000

pub type Move = build(orders: List<Order>) | run_year

pub Move is Json

// What the books keep of a year that's over. `cash` is what was in the bank at its end.
pub data Record { year: Int, units_wanted: Int, units_sold: Int, lit: Int, profit: Int, cash: Int }

pub type Company {
  pub readonly works: Works,
  census: Census,
  pub readonly cash: Int,
  pub readonly spent: Int,
  pub readonly records: List<Record>,
}
  // Every dollar is accounted for.
  claim @cash == starting_cash + @records.sum(record => record.profit) - @spent
  claim @records.size <= 30
  claim lists_the_towns(@census)

pub fn Company.new() -> Company {
  Company { works: Works(), census: first_census(), cash: starting_cash, spent: 0, records: [] }
}

pub fn Company.is_finished(self) -> Bool { @records.size == last_year }

// The year that's about to be run, or the last one once they're all over.
pub fn Company.year(self) -> Year {
  claim result == min(@records.size + 1, 30)

  min(@records.size + 1, last_year)
}

// A company that's overdrawn can still do what's free, such as taking things down.
pub fn Company.can_afford(self, price: Size) -> Bool { price == 0 or price <= @cash }

pub fn Company.build(edit self, orders: [Order]) -> Bool {
  spec quoted = (old @works).price_of_all(orders)
  spec is_too_big = any order in orders {
    order is :plant(place, units) and units > (place.plant?.most else 0)
  }

  // A purchase is refused only if it's too late, too big or too dear. It then changes nothing.
  claim result == (old @records.size < 30 and not is_too_big and quoted <= max(0, old @cash))
  claim result or identical(self, old self)

  // The company gets what it ordered, and pays for just what it gains, less its trade-ins. Nothing
  // else changes.
  claim if result { works.is_as_ordered(old @works, orders, @works) }
  claim old @cash - @cash == works.price_after_trade_ins(old @works, @works)
  claim identical(@census, old @census) and identical(@records, old @records)

  // It's now the very company that the preview supposed.
  claim if result { identical(self, (old self).supposing(orders)) }

  // Building never makes money, runs up a debt or overfills a site.
  claim min(0, old @cash) <= @cash <= old @cash
  claim if works.fits_the_sites(old @works) { works.fits_the_sites(@works) }

  if @is_finished() or not orders.all(order => order.is_possible()) { return false }
  if not @can_afford(@works.price_of_all(orders)) { return false }
  self = @supposing(orders)
  true
}

// Once the thirty years are over, this changes nothing, and returns the last one's report again.
pub fn Company.run_year(edit self) -> Report {
  // The year is run on just this company's works and people, so what was paid for anything has no
  // bearing on it. Report.new says what such a report holds.
  claim identical(result, Report(old @works, old @census, (old self).year()))

  // The profit goes to the bank and the year into the books, and nothing is bought.
  claim @records.size == min(old @records.size + 1, 30)
  claim if old @records.size < 30 {
    @cash == old @cash + result.profit() and @records == old @records + [record_of(result, @cash)]
  } else {
    identical(self, old self)
  }

  claim identical(@works, old @works) and @spent == old @spent

  // Between one year and the next, each town grows by its share of the people who had light, on
  // the ordinary evening or the storm's, whichever is fewer.
  claim if old @records.size < 29 {
    every account in result.accounts {
      @census.get(account.town)
        == (old @census)[account.town]
          + min(account.lit, account.lit_in_storm) * account.town.growth / 100
    }
  }

  // A town that's dark on either evening never grows, and no town shrinks.
  claim every town in valley.towns {
    if result.flows.ordinary.evening.delivered[Int(town)] == 0
        or year_flows.storm_evening(result.flows).delivered[Int(town)] == 0 {
      @census[town] == (old @census)[town]
    } else {
      @census[town] >= (old @census)[town]
    }
  }

  outcome = Report(@works, @census, @year())
  if @is_finished() { return outcome }

  @cash += outcome.profit()
  @records.push(record_of(outcome, @cash))
  if not @is_finished() { @census = outcome.next_census() }
  outcome
}

fn record_of(outcome: Report, cash: Int) -> Record {
  claim (result.year, result.profit, result.cash) == (outcome.year, outcome.profit(), cash)
  claim 70 * result.units_sold == outcome.sales()

  Record {
    year: outcome.year,
    units_wanted: outcome.accounts.sum(account => account.units_wanted),
    units_sold: outcome.accounts.sum(account => account.bill.units),
    lit: outcome.lit(),
    profit: outcome.profit(),
    cash,
  }
}

// The company as it would be after some orders, whether or not it can pay for them.
pub fn Company.supposing(self, orders: [Order]) -> Company {
  price = @works.price_of_all(orders)
  Company { ..copy self, works: @works.after(orders), cash: @cash - price, spent: @spent + price }
}
