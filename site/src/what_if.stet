// What the player is trying out on the company as it stands: a plan, and a look at a later year.
// Neither is saved, and both are dropped when the company changes.
import ./rules/calendar { Year }
import ./rules/works { Order }

// The draft has the orders of each step in the plan, for Undo.
pub var draft: List<List<Order>> = []
pub var year_ahead: Year = 1

pub fn add_step(orders: List<Order>) { @draft.push(orders) }

// Returns false if there was none.
pub fn take_back_step() -> Bool { @draft.pop() is not none }

pub fn look_at(chosen: Year) { @year_ahead = chosen }
pub fn look_at_present() { @year_ahead = 1 }

pub fn drop() {
  @draft = []
  look_at_present()
}
