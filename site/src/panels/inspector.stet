// The place or the route that's selected on the map.
import icons { Icon }
import ../format
import ../game { Subject }
import ../power/flow { Flow }
import ../rules/account { Account }
import ../rules/readings
import ../rules/storm
import ../rules/valley { Place, Route }
import ./shop { UnitChoices, WireChoices }

pub view Inspector(subject: Subject) {
  <section class="panel inspector" aria-label="Selection">
    <header>
      <h2>
        match subject {
          :place(place) => "{place.title}"
          :route(route) => "{route.title()}"
        }
      </h2>
      <button class="ghost icon small" aria-label="Close" on.click={game.select(none)}>
        <Icon name={icons.x}/>
      </button>
    </header>
    match subject {
      :place(place) => <PlaceDetails place={place}/>
      :route(route) => <RouteDetails route={route}/>
    }
  </section>
}

view RouteDetails(route: Route) {
  <p class="summary">"{route.km} km. {describe_line(game.flow, route, game.fallen == route)}"</p>
  if not game.company.is_finished() { <WireChoices route={route}/> }

  // This comes and goes with the kind of line, so it's under the buttons, which then stay put.
  if game.works.can_lose(route) { <Loss route={route}/> }
}

// A storm chooses its line by the ordinary evening, so this does too, whichever day is shown.
view Loss(route: Route) {
  live watts = storm.loss_without(game.report.flows.ordinary.evening, route)
  live amount = if @watts.abs() < readings.negligible {
    "just as much"
  } else {
    "{format.amount(@watts.abs())} {if @watts > 0 { "less" } else { "more" }}"
  }

  <p class="without">
    "Without it, {@amount} would reach towns "
    if game.in_storm { "on an ordinary evening." } else { "in the evening." }
  </p>
}

fn describe_line(flow: Flow, route: Route, is_fallen: Bool) -> Text {
  (watts, limit) = (readings.carried(flow, route), readings.limit(flow, route))
  if is_fallen {
    return "The storm has brought it down, so it carries nothing."
  }

  if limit == 0 { return "There’s no line here." }
  if watts.abs() < readings.negligible { return "It carries nothing." }

  end = if watts > 0 { route.to } else { route.from }
  "It carries {format.power(watts)} of its {format.megawatts(limit)} toward {end.title}."
}

view PlaceDetails(place: Place) {
  if game.report.account(place) is some(account) {
    <p class="summary">{describe_town(account, game.in_storm)}</p>
  } else if place.plant is none {
    <p class="summary">"Nobody lives here, but lines can meet."</p>
  }
  if place.plant is some(plant) and not game.company.is_finished() {
    <UnitChoices place={place} plant={plant}/>
  }
  <Balance place={place}/>
}

fn describe_town(account: Account, in_storm: Bool) -> Text {
  (people, newcomers) = (account.people.with_commas(), account.newcomers().with_commas())
  (lit, when) = if in_storm { (account.lit_in_storm, " in the storm") } else { (account.lit, "") }
  if lit == 0 {
    return "Its {people} people have no light{when}, so it isn’t growing."
  }

  who = if lit == account.people { "All" } else { "{lit.with_commas()} of" }
  light = "{who} its {people} people have light{when}"
  if account.lit_in_storm >= lit { return "{light}, and {newcomers} more are coming." }
  if account.lit_in_storm == 0 {
    return "{light}, but none in the storm, so it isn’t growing."
  }

  "{light}, but only {account.lit_in_storm.with_commas()} in the storm, so {newcomers} more are coming."
}

// Power that comes to a junction, or that leaves it if `watts` is negative.
data Entry { key label: Text, watts: Int }

fn entries_at(flow: Flow, place: Place) -> List<Entry> {
  var entries: List<Entry> = [
    Entry { label: "Made here", watts: readings.generated(flow, place) },
    Entry { label: "Used here", watts: -readings.delivered(flow, place) },
  ]
  for route in Route.all {
    if not route.touches(place) { continue }
    entries.push(Entry {
      label: route.far_end(place).title,
      watts: readings.arriving(flow, route, place),
    })
  }

  entries
}

view Balance(place: Place) {
  live entries = entries_at(game.flow, place)

  if @entries.any(entry => entry.watts >= readings.negligible) {
    <div class="balance">
      <Side title="In" entries={@entries.filter(entry => entry.watts > 0)}/>
      <Side title="Out" entries={@entries.filter(entry => entry.watts < 0)}/>
    </div>
  }
}

view Side(title: Str, entries: List<Entry>) {
  <dl aria-label={title}>
    <div class="total">
      <dt>{title}</dt><dd>{format.megawatts(entries.sum(entry => entry.watts))}</dd>
    </div>
    for entry in entries {
      if entry.watts.abs() < readings.negligible { continue }
      <div><dt>{entry.label}</dt><dd>{format.power(entry.watts)}</dd></div>
    }
  </dl>
}
