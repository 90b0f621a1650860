// The saved game. Only the player's moves are saved, and the company is worked out from them. All
// of a browser's tabs share the one save.
import json { Json }
import storage
import ./consent { Agreed }
import ./rules/company { Move }
import ./rules/replay { Refusal, Replay }
import ./what_if

pub data Saved { moves: List<Move> = [] }

pub Saved is Json

const save_key = "game"

live slot = storage.slot(save_key, Saved {}, on.outside_change: take_outside_change())
live replay = Replay(@slot.value.moves)
pub live company = @replay.company
pub live has_moves = not @slot.value.moves.is_empty()

pub fn record(move: Move) { write(@slot.value.moves + [move]) }

pub fn take_back_move() {
  var moves = copy @slot.value.moves
  _ = moves.pop()
  write(moves)
}

pub fn erase(_agreed: Agreed) {
  write([])

  // The slot writes nothing if it had no moves, so unreadable text may still be there. The player
  // has given up whatever was saved, so it's settled even if this tab never told of it.
  settle(find_unreadable())
}

// A tab that was frozen may have missed another's moves. The player's choice was then about a
// company that's gone, so nothing is written, and the slot just takes the newer moves.
fn write(moves: List<Move>) {
  seen = copy @slot.value.moves
  @slot.change(it => if it.moves == seen { it.moves = copy moves })
  after_change()
}

fn take_outside_change() {
  @unreadable = none
  after_change()
}

// This follows each move, Undo or new game, whether it was in this tab or another.
fn after_change() {
  // A purchase that has left the save is no longer dismissed.
  @dismissed.truncate(@replay.refusals.size)
  what_if.drop()
}

// Refused purchases stay in the save, so the page remembers which of them the player knows about.
var dismissed: List<Refusal> = []
live are_all_dismissed = @dismissed.starts_with(@replay.refusals)
pub live refusals_to_report: List<Refusal> = if @are_all_dismissed { [] } else { @replay.refusals }

pub fn dismiss_refusals() {
  claim never uses Storage.set

  @dismissed = @replay.refusals
}

// The notice of an unreadable save is about the text that was there when the page opened. It
// outlasts the next move, which replaces that text, since the player may not have seen it yet.
var unreadable: Unreadable? = find_unreadable()
pub live was_unreadable = @unreadable is not none

pub fn dismiss_unreadable() {
  claim never uses Storage.set except [Unreadable.mark_as_known]

  // This settles only what the notice told of. Once a game has replaced that, any unreadable text
  // is a new loss, however alike it looks.
  is_replaced = @slot.found is not none
  settle(if is_replaced { none } else { @unreadable })
}

// Takes the notice down, and keeps a reload from telling of `known`.
fn settle(known: Unreadable?) {
  if known is some(text) { text.mark_as_known() }
  @unreadable = none
}

// Saved text that isn't a game.
type Unreadable { text: Text }
  claim json.try_decode<Saved>(@text) is none

// This goes in front of an unreadable save once the player knows of it. The save still can't be
// read, so no open tab takes it for a new game and drops its own. Players' browsers already hold
// these words, so they can't change.
const known_mark = "known to be damaged: "

// The save as it is now, if it's unreadable and isn't marked as known.
fn find_unreadable() -> Unreadable? {
  text = try Storage.get(:local, save_key)
  if text.starts_with(known_mark) or json.try_decode<Saved>(text) is not none { return none }
  Unreadable { text }
}

// This does nothing if anything else has been saved since.
fn Unreadable.mark_as_known(self) {
  claim never uses Storage.set except [Storage.set_if_unchanged]
  claim before Storage.set_if_unchanged(_, _, replaced, _) {
    replaced is some(text) and json.try_decode<Saved>(text) is none
  }

  // If the browser won't store this, the player is only told again.
  _ = Storage.set_if_unchanged(:local, save_key, @text, "{known_mark}{@text}")
}
