// The picture of the valley.
import ../game
import ../rules/calendar { Period }
import ./layout
import ./places { Buildings, PlaceLabels }
import ./routes { Network, RouteButtons, Surveys }
import ./scenery { Scenery }

pub view ValleyMap() {
  <section class="map time-{game.period.name}" aria-label="The valley">
    <Scenery/>
    <svg
      class="network"
      viewBox="0 0 {layout.width} {layout.height}"
      role="group"
      aria-label="Places and lines"
    >
      <Surveys/>
      <Buildings/>
      <Network/>
      <RouteButtons/>
      <PlaceLabels/>
    </svg>
    <div class="segmented periods" role="group" aria-label="Time of day">
      for period in Period.all {
        <button aria-pressed={period == game.period} on.click={game.show_period(period)}>
          {period.title}
        </button>
      }
    </div>
  </section>
}
