// Puts what matters about the network into sentences.
import ./format
import ./power/flow { Flow }
import ./rules/calendar { Period, Year }
import ./rules/outlook { Outlook, Overload }
import ./rules/readings
import ./rules/valley { Place, Route }

pub type Tone = good | warning | bad | plain
pub data Note { tone: Tone, key text: Text }

pub fn about_plan(before: Outlook, after: Outlook) -> List<Note> {
  var notes = outlook.overloads(before, after).map(found => overload_note(found, before.now().year))
  notes.truncate(3)
  notes
    + unconnected(after.now().flows.day)
    + cutbacks(before, after)
    + dimming(before, after)
    + reliefs(before, after)
    + [payback(before, after)]
}

fn overload_note(overload: Overload, this_year: Int) -> Note {
  title = overload.route.title()
  if overload.year == this_year {
    return Note { tone: :bad, text: "It pushes {title} to its limit at once." }
  }

  otherwise = if overload.was is some(year) { ", instead of year {year}" } else { "" }
  Note { tone: :warning, text: "It fills {title} in year {overload.year}{otherwise}." }
}

fn cutbacks(before: Outlook, after: Outlook) -> List<Note> {
  (was, planned) = (before.now().flows.evening, after.now().flows.evening)
  Place.all.filter_map(place => {
    lost = min(
      readings.generated(was, place) - readings.generated(planned, place),
      readings.stranded(planned, place),
    )
    if lost < format.noticeable { return none }
    Note {
      tone: :bad,
      text: "With {full_lines(planned)} full, {place.title} is cut back by {format.megawatts(lost)} in the evening.",
    }
  })
}

fn full_lines(flow: Flow) -> Text {
  full = Route.all.filter(route => readings.is_full(flow, route))
  if full is [only] { only.title() } else { "{full.size} lines" }
}

fn dimming(before: Outlook, after: Outlook) -> List<Note> {
  dimmed = after.now().accounts
    .filter(account => account.lit < (before.now().account(account.town)?.lit else 0))
  if dimmed.is_empty() { return [] }
  [Note { tone: :bad, text: "It takes light from {titles(dimmed.map(account => account.town))}." }]
}

fn reliefs(before: Outlook, after: Outlook) -> List<Note> {
  // It's no relief if the lines are emptier because less is getting through.
  if after.now().sales() < before.now().sales() { return [] }

  year = before.now().year
  relieved = Route.all.filter(route => {
    after.works.wire(route) is not none
      and before.year_full(route) == year
      and after.year_full(route) != year
  })

  if relieved.is_empty() { return [] }
  [Note { tone: :good, text: "It relieves {format.list(relieved.map(route => route.title()))}." }]
}

fn payback(before: Outlook, after: Outlook) -> Note {
  year = outlook.payback_year(before, after)
    else return Note { tone: :warning, text: "By itself, it leaves you poorer at the end." }
  Note { tone: :good, text: "It pays for itself in year {year}." }
}

// What an engineer would say about one time of day in one year, with the most urgent first.
pub fn about_network(ahead: Outlook, year: Year, period: Period) -> List<Note> {
  flow = ahead.in_year(year).flows.during(period)
  can_buy = not ahead.is_overdrawn(year)
  (if can_buy { first_step(ahead) } else { overdraft(year) })
    + unconnected(flow)
    + shortage(ahead, flow, can_buy)
    + stranding(flow, can_buy)
    + almanac(year)
    + next_trouble(ahead, year)
}

fn overdraft(year: Year) -> List<Note> {
  problem = "The company is overdrawn in year {year}, so it can’t buy anything."
  [Note { tone: :bad, text: "{problem} Taking things down saves upkeep." }]
}

fn first_step(ahead: Outlook) -> List<Note> {
  if valley.towns.count(town => ahead.works.reaches(town)) > 1 { return [] }

  how = "The valley is waiting for light. Press a blue + on the map to try a line to another town."
    + " You’ll see what it does before you pay."
  caution = "Current takes every path that you give it, so a new line can overload an old one."
  [Note { tone: :plain, text: how }, Note { tone: :plain, text: caution }]
}

fn unconnected(flow: Flow) -> List<Note> {
  idle = Place.all.filter(
    place => readings.capacity(flow, place) > 0
      and not readings.network_of(flow, place).any(other => other.is_town())
  )
  if idle.is_empty() { return [] }
  [Note { tone: :plain, text: "No line leads from {titles(idle)} to a town yet." }]
}

fn shortage(ahead: Outlook, flow: Flow, can_buy: Bool) -> List<Note> {
  short = valley.towns.filter(town => ahead.works.reaches(town) and readings.is_short(flow, town))
  held_back = short.filter(town => readings.has_spare_power(flow, town))
  starved = short.filter(town => not held_back.has(town))
  shortage_note(flow, held_back, :full_lines, can_buy)
    + shortage_note(flow, starved, :no_power, can_buy)
}

table Cause  | problem: Str                        | remedy: Str {
  full_lines | "A line is full"                    | "try a stronger one or another path"
  no_power   | "No spare power is connected there" | "select a site and add a generator"
}

fn shortage_note(flow: Flow, short: [Place], cause: Cause, can_buy: Bool) -> List<Note> {
  if short.is_empty() { return [] }

  missing = short.sum(town => readings.demand(flow, town) - readings.delivered(flow, town))
  why = if can_buy { "{cause.problem}, so {cause.remedy}" } else { "{cause.problem}" }
  [Note { tone: :bad, text: "You’re {format.amount(missing)} short in {titles(short)}. {why}." }]
}

fn stranding(flow: Flow, can_buy: Bool) -> List<Note> {
  held = Place.all.filter(place => readings.stranded(flow, place) > 0)
  if held.is_empty() { return [] }

  problem = "With {full_lines(flow)} full, power is stranded at {titles(held)}."
  remedy = if can_buy { " Select a red line to strengthen it." } else { "" }
  [Note { tone: :bad, text: "{problem}{remedy}" }]
}

// An event is announced two years ahead.
fn almanac(this_year: Year) -> List<Note> {
  var notes = List<Note>()
  for year in this_year..=min(this_year + 2, calendar.last_year) {
    event = calendar.event_in(year) else continue
    notes.push(Note { tone: :warning, text: "{event.title} in year {year}. {event.detail}" })
  }

  notes
}

fn next_trouble(ahead: Outlook, this_year: Year) -> List<Note> {
  lines = Route.all.filter_map(
    route => ahead.year_full(route, from: this_year)
      .map(year => (year, "{route.title()} will be full"))
  )
  towns = valley.towns.filter_map(
    town => ahead.year_short(town, from: this_year)
      .map(year => (year, "{town.title} will go short"))
  )
  (year, trouble) =
    (towns + lines).filter(each => each.0 > this_year).min_by(each => each.0) else return []
  [Note { tone: :warning, text: "As things stand, {trouble} in year {year}." }]
}

fn titles(places: [Place]) -> Text { format.list(places.map(place => Text(place.title))) }
