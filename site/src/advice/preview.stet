// The preview's notes, which say what a plan would change.
import ../format
import ../rules/calendar { Year }
import ../rules/outlook { Outlook }
import ../rules/readings
import ../rules/valley { Place, Route }
import ./note { Note, Tone, full_lines, titles, unconnected }

pub fn about_plan(before: Outlook, after: Outlook) -> List<Note> {
  fillings(before, after)
    + unconnected(after.now().flows.ordinary.day)
    + cutbacks(before, after)
    + dimming(before, after)
    + reliefs(before, after)
    + storm_change(before, after)
    + [payback(before, after)]
}

// Lines share a sentence if it would say the same of each.
fn fillings(before: Outlook, after: Outlook) -> List<Note> {
  this_year = before.now().year
  var groups = Map<(Year, Year?), List<Text>>()
  for found in outlook.overloads(before, after) {
    was = if found.year == this_year { none } else { found.was }
    groups.get_or_insert((found.year, was), []).push(found.route.title())
  }

  groups.map(((year, was), lines) => {
    names = format.list(lines)
    if year == this_year {
      limit = if lines.size == 1 { "its limit" } else { "their limits" }
      return Note { tone: :bad, text: "It pushes {names} to {limit} at once." }
    }

    otherwise = if was is some(later) { ", instead of year {later}" } else { "" }
    Note { tone: :warning, text: "It fills {names} in year {year}{otherwise}." }
  })
}

fn cutbacks(before: Outlook, after: Outlook) -> List<Note> {
  (was, planned) = (before.now().flows.ordinary.evening, after.now().flows.ordinary.evening)
  Place.all.filter_map(place => {
    lost = min(
      readings.generated(was, place) - readings.generated(planned, place),
      readings.stranded(planned, place),
    )
    if lost < format.noticeable { return none }
    Note {
      tone: :bad,
      text: "With {full_lines(planned)} full, {place.title} is cut back by {format.megawatts(lost)} in the evening.",
    }
  })
}

fn dimming(before: Outlook, after: Outlook) -> List<Note> {
  dimmed = after.now().accounts
    .filter(account => account.lit < (before.now().account(account.town)?.lit else 0))
  if dimmed.is_empty() { return [] }
  [Note { tone: :bad, text: "It takes light from {titles(dimmed.map(account => account.town))}." }]
}

fn reliefs(before: Outlook, after: Outlook) -> List<Note> {
  // It's no relief if the lines are emptier because less is getting through.
  if after.now().units_without_storm() < before.now().units_without_storm() { return [] }

  year = before.now().year
  relieved = Route.all.filter(route => {
    after.works.wire(route) is not none
      and before.year_full(route) == year
      and after.year_full(route) != year
  })

  if relieved.is_empty() { return [] }
  [Note { tone: :good, text: "It relieves {format.list(relieved.map(route => route.title()))}." }]
}

fn storm_change(before: Outlook, after: Outlook) -> List<Note> {
  was = before.reports.first_where(each => calendar.has_storm(each.year)) else return []
  planned = after.in_year(was.year)

  var changes = List<Text>()
  match (was.flows.outage?.route, planned.flows.outage?.route) {
    (some(one), some(other)) if one != other =>
      changes.push("changes the line that falls from {one.title()} to {other.title()}")
    (some(one), none) => changes.push("leaves no line to fall, where {one.title()} would have")
    (none, some(other)) => changes.push("lets {other.title()} fall, where no line would have")
    else => {}
  }

  (from, to) = (was.storm_cost(), planned.storm_cost())
  if from != to {
    verb = if to < from { "cuts" } else { "raises" }
    changes.push("{verb} the cost from {format.exact_money(from)} to {format.exact_money(to)}")
  }

  if changes.is_empty() { return [] }
  tone: Tone = if to < from { :good } else if to > from { :warning } else { :plain }
  [Note { tone, text: "In year {was.year}’s storm, it {changes.join(", and ")}." }]
}

fn payback(before: Outlook, after: Outlook) -> Note {
  year = outlook.payback_year(before, after)
    else return Note { tone: :warning, text: "By itself, it leaves you poorer at the end." }
  Note { tone: :good, text: "It pays for itself in year {year}." }
}
