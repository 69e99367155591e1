// The steps that Undo and Redo go through in a Name box. Each holds the box's whole text, so it can
// only bring back what was once there.
import extra/undo { History }
import ./given_name { GivenName }

// What was in the box at one moment, and where its selection started and ended.
pub data Snapshot { text: Text, start: Int = 0, end: Int = 0 }

pub type Direction = back | forward

// `last_seen` may be behind the box, so each edit or step begins by catching up with what's there.
pub type NameEdits { last_seen: Snapshot, history: History<Snapshot>, is_typing: Bool = false }

pub fn NameEdits.new(name: GivenName) -> NameEdits {
  NameEdits { last_seen: Snapshot { text: name.text }, history: History<Snapshot>.new() }
}

// If a costume or Back has changed the name meanwhile, the steps no longer lead to it.
pub fn NameEdits.catch_up(edit self, found: Snapshot) {
  if GivenName(found.text) != GivenName(@last_seen.text) { @history.clear() }
  if found != @last_seen { (@last_seen, @is_typing) = (found, false) }
}

// A run of typing is one step, until the caret is moved.
pub fn NameEdits.record(edit self, made: Snapshot, is_typing: Bool) {
  if made.text != @last_seen.text {
    if not (is_typing and @is_typing) { @history.record(@last_seen) }
    @is_typing = is_typing
  }

  @last_seen = made
}

// Returns what the box should hold, or none if there's no step that way.
pub fn NameEdits.undo_or_redo(edit self, found: Snapshot, direction: Direction) -> Snapshot? {
  @catch_up(found)
  @is_typing = false
  has_moved = match direction {
    :back => @history.undo(edit @last_seen)
    :forward => @history.redo(edit @last_seen)
  }

  if has_moved { @last_seen } else { none }
}
