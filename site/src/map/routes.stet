// The company's lines on the map.
import ../format
import ../game
import ../rules/readings
import ../rules/valley { Place, Route }
import ./hotspot { Hotspot }
import ./layout { position }
import ./wire { FlowTag, PowerLine, Terminal }

pub view Network() {
  for route in Route.all {
    kind = game.works.wire(route) else continue
    <g data-line={route.name}>
      <PowerLine
        from={position(route.from)}
        to={position(route.to)}
        wire={kind}
        watts={readings.carried(game.flow, route)}
        load={readings.load(game.flow, route)}
      />
      <Reach route={route}/>
    </g>
  }
  for place in Place.all {
    if game.works.reaches(place) { <Terminal at={position(place)}/> }
  }
}

// A wide, unseen stroke, so that a click anywhere along a route counts.
view Reach(route: Route) {
  live path = "M {position(route.from).svg()} L {position(route.to).svg()}"

  <path
    class="reach"
    d={@path}
    transform="translate(0 -20)"
    aria-hidden="true"
    on.click={game.select(some(:route(route)))}
  />
}

pub view RouteTags() {
  for route in Route.all {
    if game.works.wire(route) is none { continue }
    <Hotspot
      subject={:route(route)}
      label={route.title()}
      on.press={game.select(some(:route(route)))}
    >
      <LineTag route={route}/>
    </Hotspot>
  }
}

view LineTag(route: Route) {
  live watts = readings.carried(game.flow, route)

  <FlowTag
    from={position(route.from)}
    to={position(route.to)}
    watts={@watts}
    load={readings.load(game.flow, route)}
    text={format.power(@watts)}
  />
}
