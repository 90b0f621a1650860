// The company's lines on the map, and the routes where it could string more.
import ../game
import ../rules/catalog { Wire }
import ../rules/readings
import ../rules/valley { Place, Route }
import ./hotspot { Hotspot }
import ./layout { position }
import ./wire { FallenLine, FallenTag, FlowTag, PowerLine, Terminal }

// To keep the map clear, an empty route only has a button if it leads from the network or the
// selection.
live offered = Route.all.filter(route => {
  is_near = [route.from, route.to].any(
    end => game.works.reaches(end) or game.selection == some(:place(end))
  )
  game.works.wire(route) is none and not game.company.is_finished() and is_near
})

pub view Surveys() {
  for route in Route.all {
    if game.works.wire(route) is not none { continue }
    <path
      class="survey"
      class.offered={@offered.has(route)}
      class.doomed={game.company.works.wire(route) is not none}
      d={ground_path(route)}
    />
  }
}

fn ground_path(route: Route) -> Text {
  "M {position(route.from).svg()} L {position(route.to).svg()}"
}

pub view Network() {
  for route in Route.all {
    if game.works.wire(route) is some(kind) { <Line route={route} kind={kind}/> }
  }
  for place in Place.all {
    if game.works.reaches(place) { <Terminal at={position(place)}/> }
  }
}

view Line(route: Route, kind: Wire) {
  live is_planned = game.company.works.wire(route) != kind

  <g data-line={route.name}>
    if game.fallen == route {
      <FallenLine
        from={position(route.from)}
        to={position(route.to)}
        wire={kind}
        is_planned={@is_planned}
      />
    } else {
      <PowerLine
        from={position(route.from)}
        to={position(route.to)}
        wire={kind}
        watts={readings.carried(game.flow, route)}
        load={readings.load(game.flow, route)}
        is_planned={@is_planned}
      />
    }
  </g>
}

pub view RouteButtons() {
  live routes = Route.all.filter(route => game.works.wire(route) is not none or @offered.has(route))

  // These wide, unseen strokes let a click anywhere along a route count.
  for route in @routes {
    <path
      class="reach"
      d={ground_path(route)}
      transform="translate(0 -12)"
      role="presentation"
      on.click={game.pick_route(route)}
    />
  }
  for route in @routes {
    <Hotspot subject={:route(route)} label={route.title()} on.press={game.pick_route(route)}>
      if @offered.has(route) {
        <Plus route={route}/>
      } else if game.fallen == route {
        <FallenTag from={position(route.from)} to={position(route.to)}/>
      } else {
        <LineTag route={route}/>
      }
    </Hotspot>
  }
}

view Plus(route: Route) {
  <g
    class="plus"
    transform="translate({position(route.from).toward(position(route.to), 0.5).svg()})"
  >
    <circle r="13"/>
    <path d="M -5.5 0 H 5.5 M 0 -5.5 V 5.5"/>
  </g>
}

view LineTag(route: Route) {
  live watts = readings.carried(game.flow, route)

  <FlowTag
    from={position(route.from)}
    to={position(route.to)}
    watts={@watts}
    load={readings.load(game.flow, route)}
    was={game.company.works.wire(route).map(_ => readings.carried(game.flow_without_plan, route))}
  />
}
