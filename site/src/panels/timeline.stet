// Thirty years of demand and sales. Dragging along it shows a later year on the map.
import icons { Icon }
import ../format
import ../game
import ../rules/calendar { Event, last_year }
import ../rules/company { Record }
import ../what_if

pub view Timeline() {
  live year = game.report.year
  live record = game.shown.records[@year - 1]
  live highest =
    (game.outlook.records + game.shown.records).map(each => each.units_wanted).max() else 1

  <section class="panel timeline" aria-label="Thirty years">
    <header>
      <p class="readout">
        <b>"Year {@year}: "</b>
        "{format.count(@record.units_sold)} of {format.count(@record.units_wanted)} units, {format.money(@record.profit)} profit"
      </p>
      <p class="legend">
        <span class="wanted">"Wanted"</span>
        <span class="sold">"Sold"</span>
        <span class="forecast">"Forecast"</span>
        if game.preview is not none {
          <span class="gained">"Plan gains"</span><span class="lost">"Plan loses"</span>
        }
        if game.company.year() < last_year { <em>"Drag to look ahead"</em> }
      </p>
    </header>
    <div class="chart">
      for i, without_plan in game.outlook.records key i {
        <Column without_plan={without_plan} record={game.shown.records[i]} highest={@highest}/>
      }
      <input
        type="range"
        aria-label="Look ahead to year"
        min={game.company.year()}
        max={last_year}
        style.--years={last_year + 1 - game.company.year()}
        value={@year}
        on.input={what_if.look_at(value)}
      />
    </div>
  </section>
}

view Column(without_plan: Record, record: Record, highest: Int) {
  live change = record.units_sold - without_plan.units_sold
  live is_past = record.year <= game.company.records.size

  <div
    class="year"
    class.shown={record.year == game.report.year}
    data-year={record.year}
    aria-hidden="true"
  >
    <div class="bars">
      <Bar kind="wanted" units={record.units_wanted} highest={highest}/>
      if @change > 0 {
        <Bar kind="gained" units={record.units_sold} highest={highest}/>
      }
      if @change < 0 {
        <Bar kind="lost" units={without_plan.units_sold} highest={highest}/>
      }
      <Bar
        kind={if @is_past { "sold" } else { "forecast" }}
        units={min(record.units_sold, without_plan.units_sold)}
        highest={highest}
      />
    </div>
    <span class="number">{record.year}</span>
    if calendar.event_in(record.year) is some(happening) { <EventMark happening={happening}/> }
  </div>
}

view Bar(kind: Literal, units: Int, highest: Int) {
  <div class={kind} style.height="{(100.0 * F64(units) / F64(highest)).round_to(1)}%"></div>
}

view EventMark(happening: Event) {
  <span class="event" class.storm={happening == :storm}>
    match happening {
      :drought => <Icon name={icons.droplet_off}/>
      :winter => <Icon name={icons.snowflake}/>
      :smelter => <Icon name={icons.factory}/>
      :strike => <Icon name={icons.pickaxe}/>
      :calm => <Icon name={icons.wind}/>
      :storm => <Icon name={icons.cloud_lightning}/>
    }
    <span class="event-title">{happening.title}</span>
  </span>
}
