// The company's lines on the map.
import ../format
import ../game
import ../rules/readings
import ../rules/valley { Place, Route }
import ./layout { position }
import ./wire { FlowTag, PowerLine, Terminal }

pub view Network() {
  for route in Route.all {
    kind = game.works.wire(route) else continue
    <g data-line={route.name}>
      <PowerLine
        from={position(route.from)}
        to={position(route.to)}
        wire={kind}
        watts={readings.carried(game.flow, route)}
        load={readings.load(game.flow, route)}
      />
    </g>
  }
  for place in Place.all {
    if game.works.reaches(place) { <Terminal at={position(place)}/> }
  }
}

pub view RouteTags() {
  for route in Route.all {
    if game.works.wire(route) is not none { <LineTag route={route}/> }
  }
}

view LineTag(route: Route) {
  live watts = readings.carried(game.flow, route)

  <FlowTag
    from={position(route.from)}
    to={position(route.to)}
    watts={@watts}
    load={readings.load(game.flow, route)}
    text={format.power(@watts)}
  />
}
