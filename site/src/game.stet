// The page's state. Only the player's moves are saved, and the company is worked out from them.
import json { Json }
import storage
import ./rules/calendar { Period }
import ./rules/company { Company, Move }
import ./rules/outlook { Outlook }
import ./rules/valley { Place, Route }

pub type Subject = place(Place) | route(Route)

pub data Saved { moves: List<Move> = [] }

pub Saved is Json

live saved = storage.slot("game", Saved {})

pub live company = Company.after(@saved.value.moves)
pub live outlook = Outlook(@company)
pub live has_begun = not @saved.value.moves.is_empty()

// These are what the map shows.
pub var selection: Subject? = none
pub var period = Period.evening
pub live works = @outlook.works
pub live report = @outlook.now()
pub live flow = @report.flows.during(@period)

pub fn select(subject: Subject?) { @selection = subject }
pub fn show_period(chosen: Period) { @period = chosen }

pub live can_run_year = not @company.is_finished()

pub fn run_year() {
  if @can_run_year { record(:run_year) }
}

pub fn undo() { @saved.change(it => _ = it.moves.pop()) }

fn record(move: Move) { @saved.change(it => it.moves.push(move)) }
