// The company at a glance, and the buttons that move time.
import icons { Icon }
import ../consent
import ../format
import ../game
import ../rules/calendar { last_year }
import ./help { Help }
import ./notices { Notices }

pub action ask_to_start_over() {
  skip if running

  if await consent.ask_about_new_game() is some(agreed) { game.start_over(agreed) }
}

pub view TopBar() {
  var shows_help = false
  live profit = game.outlook.now().profit()

  <header>
    <h1><img src="/icon.svg" alt="" width="34" height="34"/>"Pylons Over the Hills"</h1>
    <dl class="standing">
      <div><dt>"Year"</dt><dd>"{game.company.year()}" <small>" of {last_year}"</small></dd></div>
      <div>
        <dt>"In the bank"</dt>
        <dd class.loss={game.company.cash < 0}>{format.money(game.company.cash)}</dd>
      </div>
      <div><dt>"Year’s profit"</dt><dd class.loss={@profit < 0}>{format.money(@profit)}</dd></div>
      <div><dt>"People with light"</dt><dd>{game.outlook.now().lit().with_commas()}</dd></div>
    </dl>
    <div class="controls">
      <button class="ghost" on.click={@shows_help = true} aria-label="How it works">
        <Icon name={icons.book_open}/><span class="optional">"How it works"</span>
      </button>
      <button class="ghost" on.click={ask_to_start_over()} aria-label="New game">
        <Icon name={icons.refresh_ccw}/><span class="optional">"New game"</span>
      </button>
      <button class="ghost" disabled={not game.can_undo} on.click={game.undo()}>
        <Icon name={icons.undo_2}/>"Undo"
      </button>
      <button class="primary" disabled={not game.can_run_year} on.click={game.run_year()}>
        "Run the year"<Icon name={icons.step_forward}/>
      </button>
    </div>
    <Notices/>
  </header>
  if @shows_help { <Help on.close={@shows_help = false}/> }
}
