// The controls that add a line or a generator to the plan.
import icons { Icon }
import ../format
import ../game
import ../map/wire { TowerIcon }
import ../rules/calendar { Period }
import ../rules/catalog { Plant, Wire }
import ../rules/valley { Place, Route }

pub view WireChoices(route: Route) {
  live built = game.company.works.wire(route)
  live chosen = game.works.wire(route)

  <div class="wires" role="group" aria-label="Kind of line">
    for kind in Wire.all {
      price = game.company.works.price_of(:line(route, some(kind)))
      <button
        class="plain"
        aria-label={kind.title}
        aria-pressed={@chosen == kind}
        on.click={game.propose(:line(route, some(kind)))}
      >
        <span class="price">
          <TowerIcon wire={kind}/>if kind == @built { "Built" } else { "{format.money(price)}" }
        </span>
        <span>{kind.title}</span>
        <small>"{kind.megawatts} MW · {route.ohms(kind).to_fixed(1)} Ω"</small>
      </button>
    }
  </div>
  if @chosen is not none and @built is not none {
    <button class="small" on.click={game.propose(:line(route, none))}>
      <Icon name={icons.scissors}/>"Take it down"
    </button>
  }
}

pub view UnitChoices(place: Place, plant: Plant) {
  live units = game.works.units(place)
  live fuel = calendar.fuel_price(plant, game.report.year)

  <div class="units">
    <div>
      <strong>"{@units} of {plant.most} {plant.unit}s"</strong>
      <small>
        "Each is {plant.megawatts} MW for {format.money(plant.price)}, and runs at ${@fuel} a unit. {caveat(plant)}"
      </small>
    </div>
    <button
      class="icon"
      aria-label="Remove a {plant.unit}"
      disabled={@units == 0}
      on.click={game.propose(:plant(place, @units - 1))}
    >
      <Icon name={icons.minus}/>
    </button>
    <button
      class="icon"
      aria-label="Add a {plant.unit}"
      disabled={@units == plant.most}
      on.click={game.propose(:plant(place, @units + 1))}
    >
      <Icon name={icons.plus}/>
    </button>
  </div>
}

fn caveat(plant: Plant) -> Text {
  match plant {
    :solar => "It gives {Period.day.sun}% by day, and {Period.evening.sun}% in the evening."
    :wind => "It gives {Period.evening.wind}% in the evening, and {Period.night.wind}% at night."
    :diesel => "That’s more than towns pay."
    else => ""
  }
}
