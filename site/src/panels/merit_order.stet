// The company's generators in the order that they're called on, and how hard each kind is running.
import ../format
import ../game
import ../rules/calendar
import ../rules/catalog { Plant }
import ../rules/readings
import ../rules/valley { Place }

fn sites_of(plant: Plant) -> List<Place> { Place.all.filter(place => place.plant == plant) }

pub view MeritOrder() {
  live owned = Plant.all.filter(plant => sites_of(plant).any(site => game.works.units(site) > 0))

  if not @owned.is_empty() {
    <section class="panel merit" aria-label="Cheapest first">
      <header>
        <h2>"Cheapest first"</h2>
        <small class="muted">
          if game.in_storm { "Storm {game.period.name}" } else { "{game.period.title}" }
          ", year {game.report.year}"
        </small>
      </header>
      <ul>
        for plant in @owned.sorted_by(each => calendar.fuel_price(each, game.report.year)) {
          <Rung plant={plant}/>
        }
      </ul>
    </section>
  }
}

view Rung(plant: Plant) {
  live sites = sites_of(plant)
  live capacity = @sites.sum(site => readings.capacity(game.flow, site))
  live output = @sites.sum(site => readings.generated(game.flow, site))

  <li>
    <span class="cost">"${calendar.fuel_price(plant, game.report.year)}"</span>
    <span>
      if @sites is [only] { "{only.title}" } else { "Town {plant.name}" }
    </span>
    <span class="output" class.held={@sites.any(site => readings.stranded(game.flow, site) > 0)}>
      "{format.power(@output)} of {format.megawatts(@capacity)}"
    </span>
    <progress
      aria-label="Output of {plant.unit}s"
      max={max(1, @capacity)}
      value={@output}
    ></progress>
  </li>
}
