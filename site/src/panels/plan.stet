// The purchases that the player is weighing up, and what they would do.
import icons { Icon }
import ../advice/preview { about_plan }
import ../format
import ../game
import ../rules/outlook { Outlook }
import ../rules/valley
import ../rules/works { Order, Works }
import ./notes { Notes }

pub view Plan(preview: Outlook) {
  live owned = game.company.works
  live price = @owned.price_of_all(game.plan)
  live is_affordable = game.company.can_afford(@price)

  <section class="panel plan" aria-label="Preview">
    <h2>"Preview"</h2>
    <ul class="orders">
      for order in game.plan key describe(@owned, order) {
        title = describe(@owned, order)
        trade_in = @owned.trade_in_for(order)
        <li>
          <span>{title}</span>
          <b>{format.money(@owned.price_of(order))}</b>
          <button
            class="ghost icon small"
            aria-label="Leave out: {title}"
            on.click={game.propose(@owned.reverting(order))}
          >
            <Icon name={icons.x}/>
          </button>
          if trade_in > 0 {
            <small class="muted">"The trade-in takes off {format.money(trade_in)}."</small>
          }
        </li>
      }
    </ul>
    <Effects before={game.outlook} after={preview}/>
    <small class="muted">"Build or discard your plan before you run the year."</small>
    <footer>
      <button on.click={game.discard()}>"Discard"</button>
      <button class="primary" disabled={not @is_affordable} on.click={game.build()}>
        if @price == 0 {
          "Go ahead"
        } else if @is_affordable {
          "Build for {format.money(@price)}"
        } else {
          "You need {format.money(max(1000, @price - game.company.cash))} more"
        }
      </button>
    </footer>
  </section>
}

fn describe(owned: Works, order: Order) -> Text {
  match order {
    :line(route, some(wire)) => "{wire.title}, {route.title()}"
    :line(route, none) => "Take down {route.title()}"
    :plant(place, units) => {
      plant = place.plant else panic("only a place with a plant is offered units")
      change = units - owned.units(place)
      count = change.abs().with_noun(plant.unit, "{plant.unit}s")
      "{if change > 0 { "Add" } else { "Scrap" }} {count}, {place.title}"
    }
  }
}

view Effects(before: Outlook, after: Outlook) {
  <div class="effects">
    <h3>"This year"</h3>
    <Change
      label="Profit ({format.money_change(after.now().profit() - before.now().profit())})"
      before={before.now().profit()}
      after={after.now().profit()}
      write={format.money}
    />
    <Change
      label="People with light"
      before={before.now().lit()}
      after={after.now().lit()}
      write={format.count}
    />
    <h3>"After year 30, if you build nothing else"</h3>
    <Change
      label="In the bank"
      before={before.ending().cash}
      after={after.ending().cash}
      write={format.money}
    />
    <Change
      label="People with light"
      before={before.ending().lit}
      after={after.ending().lit}
      write={format.count}
    />
  </div>
  <Notes notes={about_plan(before, after)}/>
}

// Each town's count is rounded down, so a total can be off by this much for no real reason.
const rounding = valley.towns.size

view Change(label: Str, before: Int, after: Int, write: fn(Int) -> Text) {
  <p class="change">
    <span>{label}</span>
    <span class="figures">
      "{write(before)} → "
      <b class.gain={after > before + rounding} class.loss={after < before - rounding}>
        {write(after)}
      </b>
    </span>
  </p>
}
