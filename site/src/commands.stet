// The keyboard's shortcuts.
import widgets/shortcuts { Command }
import ./game
import ./rules/calendar { Period }

pub type Action = run_year | undo | deselect | show(Period)

pub fn all() -> List<Command<Action>> {
  [
    Command { id: :run_year, label: "Run the year", keys: "r" },
    Command { id: :undo, label: "Undo", keys: "mod+z" },
    Command { id: :deselect, label: "Clear the selection", keys: "escape" },
    Command { id: :show(:day), label: "Show the day", keys: "1" },
    Command { id: :show(:evening), label: "Show the evening", keys: "2" },
    Command { id: :show(:night), label: "Show the night", keys: "3" },
  ]
}

pub fn perform(chosen: Action) {
  match chosen {
    :run_year => game.run_year()
    :undo => game.undo()
    :deselect => game.select(none)
    :show(period) => game.show_period(period)
  }
}
