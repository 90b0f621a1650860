// The page's state. Only the player's moves are saved, and the company is worked out from them.
import json { Json }
import storage
import ./consent { Agreed }
import ./damage { Damage }
import ./rules/calendar { Period, Year }
import ./rules/company { Move }
import ./rules/outlook { Outlook }
import ./rules/replay { Refusal, Replay }
import ./rules/valley { Place, Route }
import ./rules/works { Order }

pub type Subject = place(Place) | route(Route)

pub data Saved { moves: List<Move> = [] }

pub Saved is Json

pub const save_key = "game"

live saved = storage.slot(save_key, Saved {}, on.outside_change: take_outside_change())

live replay = Replay(@saved.value.moves)
pub live company = @replay.company
pub live outlook = Outlook(@company)

// The next move replaces a save that can't be read, but the player may not have seen the notice
// yet.
var lost_save: Damage? = damage.find()
pub live has_lost_save = @lost_save is not none

// Refused purchases stay in the save, so the page remembers which of them the player knows about.
var dismissed: List<Refusal> = []
live are_all_dismissed = @dismissed.starts_with(@replay.refusals)
pub live refusals_to_report: List<Refusal> = if @are_all_dismissed { [] } else { @replay.refusals }

pub fn dismiss_lost_save() {
  claim never uses Storage.set except [Damage.mark_as_known]

  // Once a game has replaced the lost one, any damage in the save is new, however alike it looks.
  if @lost_save is some(lost) and @saved.found is none { lost.mark_as_known() }
  @lost_save = none
}

pub fn dismiss_refusals() {
  claim never uses Storage.set

  @dismissed = @replay.refusals
}

// The draft has the orders of each step, for Undo, and the plan has only their net effect.
var draft: List<List<Order>> = []
pub live plan = @company.works.orders_for(@company.works.after(@draft.flat_map(step => step)))
pub live preview = if @plan.is_empty() { none } else { some(Outlook.with_plan(@company, @plan)) }

// These are what the map shows, which includes the plan.
pub var selection: Subject? = none
pub var period = Period.evening
var year_ahead: Year = 1
var wants_storm = false
live year = max(@year_ahead, @company.year())
pub live shown = @preview else @outlook
pub live works = @shown.works
pub live report = @shown.in_year(@year)
pub live in_storm = @wants_storm and calendar.has_storm(@year)
pub live fallen: Route? = if @in_storm { @report.flows.outage?.route } else { none }
pub live flow = @report.flows.during(@period, @in_storm)
pub live flow_without_plan = @outlook.in_year(@year).flows.during(@period, @in_storm)

// The time of day that's shown, for use in a sentence.
pub live moment = if @in_storm { "the storm’s {@period.name}" } else { "the {@period.name}" }

pub fn select(subject: Subject?) { @selection = subject }
pub fn show_period(chosen: Period) { @period = chosen }
pub fn show_storm(is_wanted: Bool) { @wants_storm = is_wanted }
pub fn look_at(chosen: Year) { @year_ahead = chosen }
pub fn look_at_present() { @year_ahead = 1 }

// Picking an empty route plans the cheapest line along it, so that one click gives a preview.
pub fn pick_route(route: Route) {
  @selection = some(:route(route))
  if @works.wire(route) is none { propose(:line(route, some(:timber))) }
}

pub fn propose(order: Order) {
  if order != @works.reverting(order) { @draft.push([order]) }
}

pub fn discard() {
  @draft.push(@plan.map(order => @company.works.reverting(order)))
}

pub fn build() { record(:build(@plan)) }

// Time waits for a plan to be settled, or the player might take it to have been built.
pub live can_run_year = @plan.is_empty() and not @company.is_finished()

pub fn run_year() {
  if not @can_run_year { return }
  record(:run_year)
  @wants_storm = false
  if @company.is_finished() { @selection = none }
}

pub live can_undo = not @draft.is_empty() or not @saved.value.moves.is_empty()

pub fn undo() {
  if @draft.pop() is not none { return }
  var moves = copy @saved.value.moves
  _ = moves.pop()
  save(moves)
}

pub fn start_over(_agreed: Agreed) {
  save([])

  // That writes nothing if there were no moves, so a damaged save may still be there.
  if damage.find() is some(left) { left.mark_as_known() }
  @lost_save = none
  @selection = none
  @wants_storm = false
}

fn record(move: Move) { save(@saved.value.moves + [move]) }

// A tab that was frozen may have missed another's moves. The player's choice was then about a
// company that's gone, so the tab only catches up.
fn save(moves: List<Move>) {
  seen = copy @saved.value.moves
  @saved.change(it => if it.moves == seen { it.moves = copy moves })
  catch_up()
}

fn take_outside_change() {
  @lost_save = none
  catch_up()
}

// Once the company has changed, a plan or a forecast that was made for the old one is dropped. So
// is the dismissal of any purchase that has left the save.
fn catch_up() {
  @dismissed.truncate(@replay.refusals.size)
  @draft = []
  look_at_present()
}
