// The picture of the valley.
import ../game
import ../rules/calendar { Period }
import ../what_if
import ./frame { Frame }
import ./layout
import ./places { Buildings, PlaceLabels }
import ./routes { Network, RouteButtons, Surveys }
import ./scenery { Scenery }
import ./weather { StormWeather }

pub view ValleyMap() {
  <section class="map time-{game.period.name}" class.stormy={game.in_storm} aria-label="The valley">
    <Frame><Picture/></Frame>
    <div class="segmented periods" role="group" aria-label="Time of day">
      for period in Period.all {
        <button aria-pressed={period == game.period} on.click={game.show_period(period)}>
          {period.title}
        </button>
      }
    </div>
    <Banners/>
  </section>
}

view Picture() {
  <div class="picture">
    <Scenery/>
    if game.in_storm { <StormWeather/> }
    <svg
      class="network"
      viewBox="0 0 {layout.width} {layout.height}"
      role="group"
      aria-label="Places and lines"
    >
      <Surveys/>
      <Buildings/>
      <Network/>
      <RouteButtons/>
      <PlaceLabels/>
    </svg>
  </div>
}

// These say so whenever the map shows something other than an ordinary year as it stands.
view Banners() {
  <div class="banners">
    if game.preview is not none {
      <p class="banner previewing"><span>"Preview: not built yet"</span></p>
    }
    if calendar.has_storm(game.report.year) {
      <label class="banner">
        <input
          type="checkbox"
          role="switch"
          checked={game.in_storm}
          on.change={game.show_storm(checked)}
        />
        "Show the storm"
      </label>
    } else if calendar.event_in(game.report.year) is some(happening) {
      <p class="banner"><span>{happening.title}</span></p>
    }
    if game.report.year > game.company.year() {
      <p class="banner">
        <span>"Looking at year {game.report.year}"</span>
        <button class="link" on.click={what_if.look_at_present()}>"Back to now"</button>
      </p>
    }
  </div>
}
