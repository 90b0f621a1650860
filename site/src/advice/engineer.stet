// The engineer's notes, which say how the company's network stands in some year.
import ../format
import ../power/flow { Flow }
import ../rules/calendar { Period, Year }
import ../rules/outlook { Outlook }
import ../rules/readings
import ../rules/report { Report }
import ../rules/valley { Place, Route }
import ./note { Note, full_lines, titles, unconnected }

// The notes come with the most urgent first: trouble at the time of day that's shown, and then what
// lies ahead. Failing those, they name any other time with trouble. So no notes means all's well.
pub fn about_network(ahead: Outlook, year: Year, period: Period, in_storm: Bool) -> List<Note> {
  claim if result.is_empty() {
    every time: Period {
      is_all_well(ahead, ahead.in_year(year).flows.ordinary.during(time))
    }
  }

  claim if calendar.has_storm(year) { not result.is_empty() }

  notes =
    about_one_time(ahead, year, period, in_storm) + almanac(ahead, year) + next_trouble(ahead, year)
  if notes.is_empty() { about_all_times(ahead, ahead.in_year(year)) } else { notes }
}

// Something that's wrong, as it's put without and with the purchase that would help.
type Trouble { bare: Text, with_remedy: Text }

fn about_one_time(ahead: Outlook, year: Year, period: Period, in_storm: Bool) -> List<Note> {
  flows = ahead.in_year(year).flows
  flow = flows.during(period, in_storm)
  fallen = if in_storm { flows.outage?.route } else { none }
  idle = unconnected(flows.ordinary.during(period))
  troubles = shortages(ahead, flow, fallen) + stranding(flow)

  // An overdrawn company is never told to buy.
  if ahead.is_overdrawn(year) {
    overdraft(year) + idle + troubles.map(trouble => Note { tone: :bad, text: trouble.bare })
  } else {
    first_step(ahead)
      + idle
      + troubles.map(trouble => Note { tone: :bad, text: trouble.with_remedy })
  }
}

fn overdraft(year: Year) -> List<Note> {
  problem = "The company is overdrawn in year {year}, so it can’t buy anything."
  [Note { tone: :bad, text: "{problem} Taking things down saves upkeep." }]
}

fn first_step(ahead: Outlook) -> List<Note> {
  if valley.towns.count(town => ahead.works.reaches(town)) > 1 { return [] }

  how = "The valley is waiting for light. Press a blue + on the map to try a line to another town."
    + " You’ll see what it does before you pay."
  caution = "Current takes every path that you give it, so a new line can overload an old one."
  [Note { tone: :plain, text: how }, Note { tone: :plain, text: caution }]
}

fn short_towns(ahead: Outlook, flow: Flow) -> List<Place> {
  claim result.is_empty() == every place: Place { not is_left_short(ahead, flow, place) }

  valley.towns.filter(town => ahead.works.reaches(town) and readings.is_short(flow, town))
}

// Towns share a sentence if they're short for the same cause.
fn shortages(ahead: Outlook, flow: Flow, fallen: Route?) -> List<Trouble> {
  short = short_towns(ahead, flow)
  Cause.all.filter_map(cause => {
    towns = short.filter(town => cause_for(flow, fallen, town) == cause)
    if towns.is_empty() { return none }

    missing = towns.sum(town => readings.demand(flow, town) - readings.delivered(flow, town))
    problem = "You’re {format.amount(missing)} short in {titles(towns)}. {cause.problem}"
    Trouble { bare: "{problem}.", with_remedy: "{problem}, so {cause.remedy}." }
  })
}

table Cause | problem: Str                                  | remedy: Str {
  full_line | "A line is full"                              | "try a stronger one or another path"
  cut_off   | "The fallen line has cut off the spare power" | "try a second path"
  no_power  | "No spare power is connected there"           | "select a site and add a generator"
}

fn cause_for(flow: Flow, fallen: Route?, town: Place) -> Cause {
  if readings.has_spare_power(flow, town) { return :full_line }

  route = fallen else return :no_power
  is_beside = readings.network_of(flow, town).any(place => route.touches(place))
  is_spare_beyond = [route.from, route.to].any(end => readings.has_surplus(flow, end))
  if is_beside and is_spare_beyond { :cut_off } else { :no_power }
}

fn stranded_sites(flow: Flow) -> List<Place> {
  claim result.is_empty() == every place: Place { readings.stranded(flow, place) <= 0 }

  Place.all.filter(place => readings.stranded(flow, place) > 0)
}

fn stranding(flow: Flow) -> List<Trouble> {
  held = stranded_sites(flow)
  if held.is_empty() { return [] }

  problem = "With {full_lines(flow)} full, power is stranded at {titles(held)}."
  [Trouble { bare: problem, with_remedy: "{problem} Select a red line to strengthen it." }]
}

// An event is announced two years ahead.
fn almanac(ahead: Outlook, this_year: Year) -> List<Note> {
  claim if calendar.has_storm(this_year) { not result.is_empty() }

  var notes = List<Note>()
  for year in this_year..=min(this_year + 2, calendar.last_year) {
    invariant if year > this_year and calendar.has_storm(this_year) { not notes.is_empty() }

    event = calendar.event_in(year) else continue
    outcome = if event == :storm { " {storm_damage(ahead.in_year(year))}" } else { "" }
    notes.push(Note {
      tone: :warning,
      text: "{event.title} in year {year}. {event.detail}{outcome}",
    })
  }

  notes
}

fn storm_damage(stormy: Report) -> Text {
  down = stormy.flows.outage else return "As things stand, you have none."

  // A town can lose power at one time of day, and gain enough at another to be owed nothing.
  losers = stormy.accounts.filter(
    account => account.units_lost > 0 or Period.all.any(period => {
      (usual, got) = (stormy.flows.ordinary.during(period), down.flows.during(period))
      readings.delivered(usual, account.town) - readings.delivered(got, account.town)
        >= readings.negligible
    })
  )

  who = if losers.is_empty() { "no town" } else { titles(losers.map(account => account.town)) }
  "As things stand, {down.route.title()} would be down for {down.days} days, and {who} would lose power."
    + " You’d pay {format.exact_money(stormy.storm_cost())}: {format.exact_money(stormy.repair())} for the repair"
    + " and {format.exact_money(stormy.compensation())} in compensation."
}

fn next_trouble(ahead: Outlook, this_year: Year) -> List<Note> {
  lines = Route.all.filter_map(
    route => ahead.year_full(route, from: this_year)
      .map(year => (year, "{route.title()} will be full"))
  )
  towns = valley.towns.filter_map(
    town => ahead.year_short(town, from: this_year)
      .map(year => (year, "{town.title} will go short"))
  )
  (year, trouble) =
    (towns + lines).filter(each => each.0 > this_year).min_by(each => each.0) else return []
  [Note { tone: :warning, text: "As things stand, {trouble} in year {year}." }]
}

fn about_all_times(ahead: Outlook, shown: Report) -> List<Note> {
  claim result.is_empty()
    == every time: Period { is_all_well(ahead, shown.flows.ordinary.during(time)) }

  short =
    Period.all.filter(time => not short_towns(ahead, shown.flows.ordinary.during(time)).is_empty())
  stranded =
    Period.all.filter(time => not stranded_sites(shown.flows.ordinary.during(time)).is_empty())
  times_note("You’re short of power", short) + times_note("Power is stranded", stranded)
}

fn times_note(trouble: Str, times: [Period]) -> List<Note> {
  if times.is_empty() { return [] }
  [Note { tone: :bad, text: "{trouble} {format.list(times.map(time => Text(during(time))))}." }]
}

table during(time: Period) -> Str {
  :day     => "by day"
  :evening => "in the evening"
  :night   => "at night"
}

// The rest is for claims, and is kept apart from the code that it checks.

spec fn is_left_short(ahead: Outlook, flow: Flow, place: Place) -> Bool {
  place.is_town() and ahead.works.reaches(place) and readings.is_short(flow, place)
}

spec fn is_all_well(ahead: Outlook, flow: Flow) -> Bool {
  every place: Place {
    not is_left_short(ahead, flow, place) and readings.stranded(flow, place) <= 0
  }
}
