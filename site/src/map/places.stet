// The towns, generators and junctions on the map, with their labels.
import ../format
import ../game
import ../power/flow { Flow }
import ../rules/calendar
import ../rules/readings
import ../rules/valley { Place }
import ../rules/works { Works }
import ./buildings { Cairn, Generator, GlowGradient, Smelter, Town }
import ./hotspot { Hotspot }
import ./layout { position }

pub view Buildings() {
  <defs><GlowGradient/></defs>
  for place in Place.all {
    <g data-buildings={place.name} transform="translate({position(place).svg()})">
      if game.report.account(place) is some(account) {
        <Town people={account.people} supply={readings.supply(game.flow, place)}/>
      }
      if calendar.has_smelter(place, game.report.year) {
        <Smelter is_running={readings.delivered(game.flow, place) > 0}/>
      }
      if place.plant is some(plant) {
        <Generator
          plant={plant}
          units={game.works.units(place)}
          is_running={readings.is_running(game.flow, place)}
        />
      } else {
        <Cairn/>
      }
    </g>
  }
}

pub view PlaceLabels() {
  for place in Place.all {
    <Hotspot
      subject={:place(place)}
      label={place.title}
      on.press={game.select(some(:place(place)))}
    >
      <PlaceLabel place={place}/>
    </Hotspot>
  }
}

view PlaceLabel(place: Place) {
  live caption = caption_of(place, game.works, game.flow)

  <g class="place" data-place={place.name} transform="translate({position(place).svg()})">
    <ellipse class="outline" cy="8" rx="62" ry="54"/>
    <text class="name" y="33">{place.title}</text>
    <text class="caption {@caption.tone.name}" y="50">{@caption.text}</text>
    if place.is_town() and readings.is_running(game.flow, place) {
      <text class="caption idle" y="66">
        "diesel {format.power(readings.generated(game.flow, place))}"
      </text>
    }
  </g>
}

type Tone = idle | working | held | short
data Caption { tone: Tone, text: Text }

fn caption_of(place: Place, works: Works, flow: Flow) -> Caption {
  if place.is_town() { return town_caption(place, works, flow) }

  plant = place.plant else return Caption { tone: :idle, text: "" }
  if works.units(place) == 0 {
    return Caption { tone: :idle, text: "{plant.source()} site" }
  }

  output = format.megawatts(readings.generated(flow, place))
  stranded = readings.stranded(flow, place)
  if stranded == 0 { return Caption { tone: :working, text: "makes {output}" } }
  Caption { tone: :held, text: "{output}, {format.power(stranded)} stranded" }
}

fn town_caption(town: Place, works: Works, flow: Flow) -> Caption {
  wanted = format.megawatts(readings.demand(flow, town))
  if not works.reaches(town) { return Caption { tone: :idle, text: "wants {wanted}" } }
  if not readings.is_short(flow, town) { return Caption { tone: :working, text: "uses {wanted}" } }
  Caption { tone: :short, text: "{format.power(readings.delivered(flow, town))} of {wanted}" }
}
