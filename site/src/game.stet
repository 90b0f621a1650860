// What the page shows and what its controls do: the company, the plan and the map's choices.
import ./consent { Agreed }
import ./rules/calendar { Period }
import ./rules/outlook { Outlook }
import ./rules/valley { Place, Route }
import ./rules/works { Order }
import ./save
import ./what_if

pub type Subject = place(Place) | route(Route)

pub live company = save.company
pub live outlook = Outlook(@company)

// The plan is the net effect of all the steps in the draft.
pub live plan =
  @company.works.orders_for(@company.works.after(what_if.draft.flat_map(step => step)))

pub live preview = if @plan.is_empty() { none } else { some(Outlook.with_plan(@company, @plan)) }

// These are what the map shows, which includes the plan.
pub var selection: Subject? = none
pub var period = Period.evening
var wants_storm = false
live year = max(what_if.year_ahead, @company.year())
pub live shown = @preview else @outlook
pub live works = @shown.works
pub live report = @shown.in_year(@year)
pub live in_storm = @wants_storm and calendar.has_storm(@year)
pub live fallen: Route? = if @in_storm { @report.flows.outage?.route } else { none }
pub live flow = @report.flows.during(@period, @in_storm)
pub live flow_without_plan = @outlook.in_year(@year).flows.during(@period, @in_storm)

// The time of day that's shown, for use in a sentence.
pub live moment = if @in_storm { "the storm’s {@period.name}" } else { "the {@period.name}" }

pub fn select(subject: Subject?) { @selection = subject }
pub fn show_period(chosen: Period) { @period = chosen }
pub fn show_storm(is_wanted: Bool) { @wants_storm = is_wanted }

// Picking an empty route plans the cheapest line along it, so that one click gives a preview.
pub fn pick_route(route: Route) {
  @selection = some(:route(route))
  if @works.wire(route) is none { propose(:line(route, some(:timber))) }
}

pub fn propose(order: Order) {
  if order != @works.reverting(order) { what_if.add_step([order]) }
}

pub fn discard() {
  what_if.add_step(@plan.map(order => @company.works.reverting(order)))
}

pub fn build() { save.record(:build(@plan)) }

// Time waits for a plan to be settled, or the player might take it to have been built.
pub live can_run_year = @plan.is_empty() and not @company.is_finished()

pub fn run_year() {
  if not @can_run_year { return }
  save.record(:run_year)
  @wants_storm = false
  if @company.is_finished() { @selection = none }
}

pub live can_undo = not what_if.draft.is_empty() or save.has_moves

pub fn undo() {
  if not what_if.take_back_step() { save.take_back_move() }
}

pub fn start_over(agreed: Agreed) {
  save.erase(agreed)
  @selection = none
  @wants_storm = false
}
