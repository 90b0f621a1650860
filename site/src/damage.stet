// A save that can't be read, and whether the player knows of it.
import json
import ./game { Saved, save_key }

// This goes in front of a damaged save once the player knows. The save still can't be read, so no
// open tab takes it for a new game and drops its own.
const known_mark = "known to be damaged: "

pub type Damage { text: Text }
  claim json.try_decode<Saved>(@text) is none

// The damage in the save as it is now, unless the player already knows of it.
pub fn find() -> Damage? {
  text = try Storage.get(:local, save_key)
  if text.starts_with(known_mark) or json.try_decode<Saved>(text) is not none { return none }
  Damage { text }
}

// This does nothing if anything else has been saved since.
pub fn Damage.mark_as_known(self) {
  claim never uses Storage.set except [Storage.set_if_unchanged]
  claim before Storage.set_if_unchanged(_, _, replaced, _) {
    replaced is some(text) and json.try_decode<Saved>(text) is none
  }

  // If the browser won't store this, the player is only told again.
  _ = Storage.set_if_unchanged(:local, save_key, @text, "{known_mark}{@text}")
}
