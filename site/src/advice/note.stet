// A sentence of advice, and the wording that the preview and the engineer share.
import ../format
import ../power/flow { Flow }
import ../rules/readings
import ../rules/valley { Place, Route }

pub type Tone = good | warning | bad | plain
pub data Note { tone: Tone, key text: Text }

pub fn unconnected(flow: Flow) -> List<Note> {
  idle = Place.all.filter(
    place => readings.capacity(flow, place) > 0
      and not readings.network_of(flow, place).any(other => other.is_town())
  )
  if idle.is_empty() { return [] }
  [Note { tone: :plain, text: "No line leads from {titles(idle)} to a town yet." }]
}

pub fn full_lines(flow: Flow) -> Text {
  full = Route.all.filter(route => readings.is_full(flow, route))
  if full is [only] { only.title() } else { "{full.size} lines" }
}

pub fn titles(places: [Place]) -> Text { format.list(places.map(place => Text(place.title))) }
