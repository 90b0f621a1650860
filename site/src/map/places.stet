// The towns, generators and junctions on the map, with their labels.
import ../format
import ../game
import ../power/flow { Flow }
import ../rules/calendar
import ../rules/readings
import ../rules/valley { Place }
import ../rules/works { Works }
import ./buildings { Cairn, Generator, GlowGradient, Smelter, Town }
import ./hotspot { Hotspot }
import ./layout { position }

pub view Buildings() {
  <defs><GlowGradient/></defs>
  for place in Place.all {
    <g data-buildings={place.name} transform="translate({position(place).svg()})">
      if game.report.account(place) is some(account) {
        <Town people={account.people} supply={readings.supply(game.flow, place)}/>
      }
      if calendar.has_smelter(place, game.report.year) {
        <Smelter is_running={readings.delivered(game.flow, place) > 0}/>
      }
      if place.plant is some(plant) {
        <Generator
          plant={plant}
          units={game.works.units(place)}
          is_running={readings.is_running(game.flow, place)}
        />
      } else {
        <Cairn/>
      }
    </g>
  }
}

pub view PlaceLabels() {
  for place in Place.all {
    <Hotspot
      subject={:place(place)}
      label={place.title}
      on.press={game.select(some(:place(place)))}
    >
      <PlaceLabel place={place}/>
    </Hotspot>
  }
}

view PlaceLabel(place: Place) {
  live captions = if place.is_town() {
    town_captions(place, game.works, game.flow)
  } else {
    site_captions(place, game.works, game.flow)
  }

  <g class="place" data-place={place.name} transform="translate({position(place).svg()})">
    <ellipse class="outline" cy="8" rx="62" ry="54"/>
    <text class="name" y="33">{place.title}</text>
    for i, caption in @captions key i {
      <text class="caption {caption.tone.name}" y={50 + 16 * i}>{caption.text}</text>
    }
  </g>
}

type Tone = idle | working | held | short
data Caption { tone: Tone, text: Text }

fn Caption.new(tone: Tone, text: Str) -> Caption { Caption { tone, text } }

fn site_captions(site: Place, works: Works, flow: Flow) -> List<Caption> {
  plant = site.plant else return []
  if works.units(site) == 0 { return [Caption(:idle, "{plant.source()} site")] }

  output = Caption(:working, "makes {format.megawatts(readings.generated(flow, site))}")
  stranded = readings.stranded(flow, site)
  if stranded == 0 { return [output] }
  [output, Caption(:held, "{format.power(stranded)} stranded")]
}

fn town_captions(town: Place, works: Works, flow: Flow) -> List<Caption> {
  wanted = format.megawatts(readings.demand(flow, town))
  if not works.reaches(town) { return [Caption(:idle, "wants {wanted}")] }

  supply = if readings.is_short(flow, town) {
    Caption(:short, "{format.power(readings.delivered(flow, town))} of {wanted}")
  } else {
    Caption(:working, "uses {wanted}")
  }

  if not readings.is_running(flow, town) { return [supply] }
  [supply, Caption(:idle, "diesel {format.power(readings.generated(flow, town))}")]
}
