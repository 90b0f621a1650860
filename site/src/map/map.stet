// The picture of the valley.
import extra/zoomable { Zoom, Zoomable }
import ../game
import ../rules/calendar { Period }
import ./layout
import ./places { Buildings, PlaceLabels }
import ./routes { Network, RouteButtons, Surveys }
import ./scenery { Scenery }

// A phone starts close to the dam, since the whole valley would be too small to read.
fn first_zoom(window_width: Int) -> Zoom {
  if window_width < 640 { Zoom.new(scale: 2.1, x: 0.25, y: 0.38) } else { Zoom.new() }
}

pub view ValleyMap() {
  var zoom = first_zoom(Window.size().0)

  <section class="map time-{game.period.name}" aria-label="The valley">
    <Zoomable label="Map of the valley" zoom={edit @zoom} most={4.0} fills={true}>
      <Picture/>
    </Zoomable>
    <div class="segmented periods" role="group" aria-label="Time of day">
      for period in Period.all {
        <button aria-pressed={period == game.period} on.click={game.show_period(period)}>
          {period.title}
        </button>
      }
    </div>
    <Banners/>
  </section>
}

view Picture() {
  <div class="picture">
    <Scenery/>
    <svg
      class="network"
      viewBox="0 0 {layout.width} {layout.height}"
      role="group"
      aria-label="Places and lines"
    >
      <Surveys/>
      <Buildings/>
      <Network/>
      <RouteButtons/>
      <PlaceLabels/>
    </svg>
  </div>
}

// These say so whenever the map shows something other than an ordinary year as it stands.
view Banners() {
  <div class="banners">
    if game.preview is not none {
      <p class="banner previewing"><span>"Preview: not built yet"</span></p>
    }
    if calendar.event_in(game.report.year) is some(happening) {
      <p class="banner"><span>{happening.title}</span></p>
    }
    if game.report.year > game.company.year() {
      <p class="banner">
        <span>"Looking at year {game.report.year}"</span>
        <button class="link" on.click={game.look_at_present()}>"Back to now"</button>
      </p>
    }
  </div>
}
