// Puts what matters about the network into sentences.
import ./format
import ./power/flow { Flow }
import ./rules/calendar { Period, Year }
import ./rules/outlook { Outlook }
import ./rules/readings
import ./rules/report { Report }
import ./rules/valley { Place, Route }

pub type Tone = good | warning | bad | plain
pub data Note { tone: Tone, key text: Text }

pub fn about_plan(before: Outlook, after: Outlook) -> List<Note> {
  fillings(before, after)
    + unconnected(after.now().flows.ordinary.day)
    + cutbacks(before, after)
    + dimming(before, after)
    + reliefs(before, after)
    + storm_change(before, after)
    + [payback(before, after)]
}

// Lines share a sentence if it would say the same of each.
fn fillings(before: Outlook, after: Outlook) -> List<Note> {
  this_year = before.now().year
  var groups = Map<(Year, Year?), List<Text>>()
  for found in outlook.overloads(before, after) {
    was = if found.year == this_year { none } else { found.was }
    groups.get_or_insert((found.year, was), []).push(found.route.title())
  }

  groups.map(((year, was), lines) => {
    names = format.list(lines)
    if year == this_year {
      limit = if lines.size == 1 { "its limit" } else { "their limits" }
      return Note { tone: :bad, text: "It pushes {names} to {limit} at once." }
    }

    otherwise = if was is some(later) { ", instead of year {later}" } else { "" }
    Note { tone: :warning, text: "It fills {names} in year {year}{otherwise}." }
  })
}

fn cutbacks(before: Outlook, after: Outlook) -> List<Note> {
  (was, planned) = (before.now().flows.ordinary.evening, after.now().flows.ordinary.evening)
  Place.all.filter_map(place => {
    lost = min(
      readings.generated(was, place) - readings.generated(planned, place),
      readings.stranded(planned, place),
    )
    if lost < format.noticeable { return none }
    Note {
      tone: :bad,
      text: "With {full_lines(planned)} full, {place.title} is cut back by {format.megawatts(lost)} in the evening.",
    }
  })
}

fn full_lines(flow: Flow) -> Text {
  full = Route.all.filter(route => readings.is_full(flow, route))
  if full is [only] { only.title() } else { "{full.size} lines" }
}

fn dimming(before: Outlook, after: Outlook) -> List<Note> {
  dimmed = after.now().accounts
    .filter(account => account.lit < (before.now().account(account.town)?.lit else 0))
  if dimmed.is_empty() { return [] }
  [Note { tone: :bad, text: "It takes light from {titles(dimmed.map(account => account.town))}." }]
}

fn reliefs(before: Outlook, after: Outlook) -> List<Note> {
  // It's no relief if the lines are emptier because less is getting through.
  if after.now().units_without_storm() < before.now().units_without_storm() { return [] }

  year = before.now().year
  relieved = Route.all.filter(route => {
    after.works.wire(route) is not none
      and before.year_full(route) == year
      and after.year_full(route) != year
  })

  if relieved.is_empty() { return [] }
  [Note { tone: :good, text: "It relieves {format.list(relieved.map(route => route.title()))}." }]
}

fn storm_change(before: Outlook, after: Outlook) -> List<Note> {
  was = before.reports.first_where(each => calendar.has_storm(each.year)) else return []
  planned = after.in_year(was.year)

  var changes = List<Text>()
  match (was.flows.outage?.route, planned.flows.outage?.route) {
    (some(one), some(other)) if one != other =>
      changes.push("changes the line that falls from {one.title()} to {other.title()}")
    (some(one), none) => changes.push("leaves no line to fall, where {one.title()} would have")
    (none, some(other)) => changes.push("lets {other.title()} fall, where no line would have")
    else => {}
  }

  (from, to) = (was.storm_cost(), planned.storm_cost())
  if from != to {
    verb = if to < from { "cuts" } else { "raises" }
    changes.push("{verb} the cost from {format.exact_money(from)} to {format.exact_money(to)}")
  }

  if changes.is_empty() { return [] }
  tone: Tone = if to < from { :good } else if to > from { :warning } else { :plain }
  [Note { tone, text: "In year {was.year}’s storm, it {changes.join(", and ")}." }]
}

fn payback(before: Outlook, after: Outlook) -> Note {
  year = outlook.payback_year(before, after)
    else return Note { tone: :warning, text: "By itself, it leaves you poorer at the end." }
  Note { tone: :good, text: "It pays for itself in year {year}." }
}

spec fn is_left_short(ahead: Outlook, flow: Flow, place: Place) -> Bool {
  place.is_town() and ahead.works.reaches(place) and readings.is_short(flow, place)
}

spec fn is_all_well(ahead: Outlook, flow: Flow) -> Bool {
  every place: Place {
    not is_left_short(ahead, flow, place) and readings.stranded(flow, place) <= 0
  }
}

// What an engineer would say about one time of day in one year, with the most urgent first. No
// notes means that all's well.
pub fn about_network(ahead: Outlook, year: Year, period: Period, in_storm: Bool) -> List<Note> {
  claim if result.is_empty() {
    every time: Period {
      is_all_well(ahead, ahead.in_year(year).flows.ordinary.during(time))
    }
  }

  claim if calendar.has_storm(year) { not result.is_empty() }

  shown = ahead.in_year(year)
  flow = shown.flows.during(period, in_storm)
  fallen = if in_storm { shown.flows.outage?.route } else { none }
  can_buy = not ahead.is_overdrawn(year)
  notes = (if can_buy { first_step(ahead) } else { overdraft(year) })
    + unconnected(shown.flows.ordinary.during(period))
    + shortage(ahead, flow, fallen, can_buy)
    + stranding(flow, can_buy)
    + almanac(ahead, year)
    + next_trouble(ahead, year)
  if notes.is_empty() { troubled_times(ahead, shown) } else { notes }
}

fn troubled_times(ahead: Outlook, shown: Report) -> List<Note> {
  claim result.is_empty()
    == every time: Period { is_all_well(ahead, shown.flows.ordinary.during(time)) }

  short =
    Period.all.filter(time => not short_towns(ahead, shown.flows.ordinary.during(time)).is_empty())
  stranded =
    Period.all.filter(time => not stranded_sites(shown.flows.ordinary.during(time)).is_empty())
  times_note("You’re short of power", short) + times_note("Power is stranded", stranded)
}

fn times_note(trouble: Str, times: [Period]) -> List<Note> {
  if times.is_empty() { return [] }
  [Note { tone: :bad, text: "{trouble} {format.list(times.map(time => Text(during(time))))}." }]
}

table during(time: Period) -> Str {
  :day     => "by day"
  :evening => "in the evening"
  :night   => "at night"
}

fn overdraft(year: Year) -> List<Note> {
  problem = "The company is overdrawn in year {year}, so it can’t buy anything."
  [Note { tone: :bad, text: "{problem} Taking things down saves upkeep." }]
}

fn first_step(ahead: Outlook) -> List<Note> {
  if valley.towns.count(town => ahead.works.reaches(town)) > 1 { return [] }

  how = "The valley is waiting for light. Press a blue + on the map to try a line to another town."
    + " You’ll see what it does before you pay."
  caution = "Current takes every path that you give it, so a new line can overload an old one."
  [Note { tone: :plain, text: how }, Note { tone: :plain, text: caution }]
}

fn unconnected(flow: Flow) -> List<Note> {
  idle = Place.all.filter(
    place => readings.capacity(flow, place) > 0
      and not readings.network_of(flow, place).any(other => other.is_town())
  )
  if idle.is_empty() { return [] }
  [Note { tone: :plain, text: "No line leads from {titles(idle)} to a town yet." }]
}

fn short_towns(ahead: Outlook, flow: Flow) -> List<Place> {
  claim result.is_empty() == every place: Place { not is_left_short(ahead, flow, place) }

  valley.towns.filter(town => ahead.works.reaches(town) and readings.is_short(flow, town))
}

fn shortage(ahead: Outlook, flow: Flow, fallen: Route?, can_buy: Bool) -> List<Note> {
  short = short_towns(ahead, flow)
  Cause.all.flat_map(cause => {
    shortage_note(
      flow,
      short.filter(town => cause_for(flow, fallen, town) == cause),
      cause,
      can_buy,
    )
  })
}

table Cause | problem: Str                                  | remedy: Str {
  full_line | "A line is full"                              | "try a stronger one or another path"
  cut_off   | "The fallen line has cut off the spare power" | "try a second path"
  no_power  | "No spare power is connected there"           | "select a site and add a generator"
}

fn cause_for(flow: Flow, fallen: Route?, town: Place) -> Cause {
  if readings.has_spare_power(flow, town) { return :full_line }

  route = fallen else return :no_power
  is_beside = readings.network_of(flow, town).any(place => route.touches(place))
  is_spare_beyond = [route.from, route.to].any(end => readings.has_surplus(flow, end))
  if is_beside and is_spare_beyond { :cut_off } else { :no_power }
}

fn shortage_note(flow: Flow, short: [Place], cause: Cause, can_buy: Bool) -> List<Note> {
  if short.is_empty() { return [] }

  missing = short.sum(town => readings.demand(flow, town) - readings.delivered(flow, town))
  why = if can_buy { "{cause.problem}, so {cause.remedy}" } else { "{cause.problem}" }
  [Note { tone: :bad, text: "You’re {format.amount(missing)} short in {titles(short)}. {why}." }]
}

fn stranded_sites(flow: Flow) -> List<Place> {
  claim result.is_empty() == every place: Place { readings.stranded(flow, place) <= 0 }

  Place.all.filter(place => readings.stranded(flow, place) > 0)
}

fn stranding(flow: Flow, can_buy: Bool) -> List<Note> {
  held = stranded_sites(flow)
  if held.is_empty() { return [] }

  problem = "With {full_lines(flow)} full, power is stranded at {titles(held)}."
  remedy = if can_buy { " Select a red line to strengthen it." } else { "" }
  [Note { tone: :bad, text: "{problem}{remedy}" }]
}

// An event is announced two years ahead.
fn almanac(ahead: Outlook, this_year: Year) -> List<Note> {
  claim if calendar.has_storm(this_year) { not result.is_empty() }

  var notes = List<Note>()
  for year in this_year..=min(this_year + 2, calendar.last_year) {
    invariant if year > this_year and calendar.has_storm(this_year) { not notes.is_empty() }

    event = calendar.event_in(year) else continue
    outcome = if event == :storm { " {storm_damage(ahead.in_year(year))}" } else { "" }
    notes.push(Note {
      tone: :warning,
      text: "{event.title} in year {year}. {event.detail}{outcome}",
    })
  }

  notes
}

fn storm_damage(stormy: Report) -> Text {
  down = stormy.flows.outage else return "As things stand, you have none."

  // A town can lose power at one time of day, and gain enough at another to be owed nothing.
  losers = stormy.accounts.filter(
    account => account.units_lost > 0 or Period.all.any(period => {
      (usual, got) = (stormy.flows.ordinary.during(period), down.flows.during(period))
      readings.delivered(usual, account.town) - readings.delivered(got, account.town)
        >= readings.negligible
    })
  )

  who = if losers.is_empty() { "no town" } else { titles(losers.map(account => account.town)) }
  "As things stand, {down.route.title()} would be down for {down.days} days, and {who} would lose power."
    + " You’d pay {format.exact_money(stormy.storm_cost())}: {format.exact_money(stormy.repair())} for the repair"
    + " and {format.exact_money(stormy.compensation())} in compensation."
}

fn next_trouble(ahead: Outlook, this_year: Year) -> List<Note> {
  lines = Route.all.filter_map(
    route => ahead.year_full(route, from: this_year)
      .map(year => (year, "{route.title()} will be full"))
  )
  towns = valley.towns.filter_map(
    town => ahead.year_short(town, from: this_year)
      .map(year => (year, "{town.title} will go short"))
  )
  (year, trouble) =
    (towns + lines).filter(each => each.0 > this_year).min_by(each => each.0) else return []
  [Note { tone: :warning, text: "As things stand, {trouble} in year {year}." }]
}

fn titles(places: [Place]) -> Text { format.list(places.map(place => Text(place.title))) }
