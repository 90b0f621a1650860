// Puts what matters about the network into sentences.
import ./format
import ./power/flow { Flow }
import ./rules/outlook { Outlook, Overload }
import ./rules/readings
import ./rules/valley { Place, Route }

pub type Tone = good | warning | bad | plain
pub data Note { tone: Tone, key text: Text }

// A change in output under this many watts isn't worth a sentence.
const noticeable = 100_000

pub fn about_plan(before: Outlook, after: Outlook) -> List<Note> {
  var notes = outlook.overloads(before, after).map(found => overload_note(found, before.now().year))
  notes.truncate(3)
  notes
    + cutbacks(before, after)
    + dimming(before, after)
    + reliefs(before, after)
    + [payback(before, after)]
}

fn overload_note(overload: Overload, this_year: Int) -> Note {
  title = overload.route.title()
  if overload.year == this_year {
    return Note { tone: :bad, text: "It pushes {title} to its limit at once." }
  }

  otherwise = if overload.was is some(year) { ", instead of year {year}" } else { "" }
  Note { tone: :warning, text: "It fills {title} in year {overload.year}{otherwise}." }
}

fn cutbacks(before: Outlook, after: Outlook) -> List<Note> {
  (was, planned) = (before.now().flows.evening, after.now().flows.evening)
  Place.all.filter_map(place => {
    lost = min(
      readings.generated(was, place) - readings.generated(planned, place),
      readings.stranded(planned, place),
    )
    if lost < noticeable { return none }
    Note {
      tone: :bad,
      text: "With {full_lines(planned)} full, {place.title} is cut back by {format.megawatts(lost)} in the evening.",
    }
  })
}

fn full_lines(flow: Flow) -> Text {
  full = Route.all.filter(route => readings.is_full(flow, route))
  if full is [only] { only.title() } else { "{full.size} lines" }
}

fn dimming(before: Outlook, after: Outlook) -> List<Note> {
  dimmed = after.now().accounts
    .filter(account => account.lit < (before.now().account(account.town)?.lit else 0))
  if dimmed.is_empty() { return [] }
  [
    Note {
      tone: :bad,
      text: "It takes light from {format.list(dimmed.map(account => Text(account.town.title)))}.",
    },
  ]
}

fn reliefs(before: Outlook, after: Outlook) -> List<Note> {
  // It's no relief if the lines are emptier because less is getting through.
  if after.now().sales() < before.now().sales() { return [] }

  year = before.now().year
  relieved = Route.all.filter(route => {
    after.works.wire(route) is not none
      and before.year_full(route) == year
      and after.year_full(route) != year
  })

  if relieved.is_empty() { return [] }
  [Note { tone: :good, text: "It relieves {format.list(relieved.map(route => route.title()))}." }]
}

fn payback(before: Outlook, after: Outlook) -> Note {
  year = outlook.payback_year(before, after)
    else return Note { tone: :warning, text: "By itself, it leaves you poorer at the end." }
  Note { tone: :good, text: "It pays for itself in year {year}." }
}
