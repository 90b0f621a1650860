// The figures behind the map, for the year and the time of day that it shows.
import fields { Fields }
import extra/data_table { column }
import widgets/tabs
import ../format
import ../game
import ../rules/billing { compensation_per_unit, tariff }
import ../rules/calendar
import ../rules/readings
import ../rules/valley { Place, Route }

table Book   | title: Str {
  bills      | "Town bills"
  generators | "Generators"
  lines      | "Lines"
}

pub view Books() {
  var open = Book.bills
  live report = game.report

  <section class="panel books" aria-label="The books">
    <header>
      <h2>
        "The books for year {@report.year}" if game.preview is not none { ", with your plan" }
      </h2>
      <p class="sums">
        "{format.exact_money(@report.sales())} sales − "
        "{format.exact_money(@report.fuel)} running costs − "
        "{format.exact_money(@report.upkeep)} upkeep "
        if calendar.has_storm(@report.year) {
          "− {format.exact_money(@report.repair())} repair − "
          "{format.exact_money(@report.compensation())} compensation "
        }
        "= "
        <b>"{format.exact_money(@report.profit())} profit"</b>
      </p>
    </header>
    <tabs.Tabs
      id="books"
      aria-label="Books"
      items={Book.all}
      selected={@open}
      on.select={@open = value}
    >
      view label(book) { {book.title} }
    </tabs.Tabs>
    <tabs.Panel id="books">
      match @open {
        :bills => <Bills/>
        :generators => <Generators/>
        :lines => <Lines/>
      }
    </tabs.Panel>
  </section>
}

data BillRow {
  town: Text,
  people: Int,
  lit: Int,
  wanted: Int,
  billed: Int,
  dollars: Int,
  lost: Int,
  compensation: Int,
}

pub BillRow is Fields

view Bills() {
  live rows = game.report.accounts.map(account => BillRow {
    town: account.town.title,
    people: account.people,
    lit: account.lit,
    wanted: account.units_wanted,
    billed: account.bill.units,
    dollars: account.bill.dollars,
    lost: account.units_lost,
    compensation: account.compensation(),
  })

  live has_storm = calendar.has_storm(game.report.year)
  live storm_columns: List<data_table.Column> = if @has_storm {
    [column("lost", "Units lost"), column("compensation", "Compensation")]
  } else {
    []
  }

  live columns = [
    column("town", "Town"), column("people", "People"), column("lit", "With light"),
    column("wanted", "Units wanted"), column("billed", "Units billed"), column("dollars", "Bill"),
  ] + @storm_columns
  live table = data_table.table(@rows, row => row.town, @columns)

  <data_table.Table table={@table} label="Bills">
    view cell(row, field) {
      match field {
        "people" => "{format.count(row.people)}"
        "lit" => "{format.count(row.lit)}"
        "wanted" => "{format.count(row.wanted)}"
        "billed" => "{format.count(row.billed)}"
        "dollars" => "{format.exact_money(row.dollars)}"
        "lost" => "{format.count(row.lost)}"
        "compensation" => "{format.exact_money(row.compensation)}"
        else => "{row.town}"
      }
    }
  </data_table.Table>
  <small>
    "A unit is one megawatt-hour. Towns pay ${tariff} for each whole unit that reaches them."
    if @has_storm {
      " They’re paid ${compensation_per_unit} for each that the storm costs them. These figures are for the whole year."
    }
  </small>
}

data GeneratorRow { name: Text, cost: Int, available: Int, output: Int, stranded: Int }

pub GeneratorRow is Fields

view Generators() {
  live rows = Place.all.filter_map(place => {
    if game.works.units(place) == 0 { return none }
    GeneratorRow {
      name: "{place.title} {(try place.plant).source()}",
      cost: readings.cost(game.flow, place),
      available: readings.capacity(game.flow, place),
      output: readings.generated(game.flow, place),
      stranded: readings.stranded(game.flow, place),
    }
  })

  live columns = [
    column("name", "Generator"), column("cost", "Cost of a unit"), column("available", "Available"),
    column("output", "Running at"), column("stranded", "Stranded"),
  ]
  live table = data_table.table(@rows, row => row.name, @columns, default_sort: "cost")

  <data_table.Table table={@table} label="Generators by cost" empty="You have no generators.">
    view cell(row, field) {
      match field {
        "cost" => "${row.cost}"
        "available" => "{format.megawatts(row.available)}"
        "output" => "{format.megawatts(row.output)}"
        "stranded" => <span class.loss={row.stranded > 0}>{format.megawatts(row.stranded)}</span>
        else => "{row.name}"
      }
    }
  </data_table.Table>
  <small>
    "These are for {game.moment}. The cheapest run first, and are cut back when a line would overload."
  </small>
}

data LineRow { route: Text, wire: Text, ohms: F64, watts: Int, load: F64, year_full: Int? }

pub LineRow is Fields

view Lines() {
  live rows = Route.all.filter_map(route => {
    wire = try game.works.wire(route)
    LineRow {
      route: route.title(),
      wire: if game.fallen == route { "{wire.title} (down)" } else { "{wire.title}" },
      ohms: route.ohms(wire),
      watts: readings.carried(game.flow, route).abs(),
      load: readings.load(game.flow, route),
      year_full: game.shown.year_full(route, counts_storms: game.in_storm),
    }
  })

  live columns = [
    column("route", "Line"),
    column("wire", "Kind"),
    column("ohms", "Resistance"),
    column("watts", "Carrying"),
    column("load", "Load"),
    column("year_full", "First full in year"),
  ]
  live table = data_table.table(@rows, row => row.route, @columns, default_sort: "-load")

  <data_table.Table table={@table} label="Lines by load" empty="You have no lines.">
    view cell(row, field) {
      match field {
        "ohms" => "{row.ohms.to_fixed(1)} Ω"
        "watts" => "{format.megawatts(row.watts)}"
        "load" => "{(100.0 * row.load).to_fixed(0)}%"
        else => "{@table.cell_text(row, field)}"
      }
    }
  </data_table.Table>
  <small>
    "These are for {game.moment}. A path with half the resistance takes twice the current."
    if game.in_storm { " The year when a line is first full counts storms too." }
  </small>
}
