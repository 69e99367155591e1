// The steps that Undo and Redo go through in a Name box. Each holds the box's whole text, so it can
// only bring back what was once there.
import extra/undo { History }
import ./given_name { GivenName }

// What's in the box, and where its selection starts and ends.
pub data Draft { text: Text, start: Int = 0, end: Int = 0 }

pub type Direction = back | forward

pub type NameEdits { draft: Draft, history: History<Draft>, is_typing: Bool = false }

pub fn NameEdits.new(name: GivenName) -> NameEdits {
  NameEdits { draft: Draft { text: name.text }, history: History<Draft>.new() }
}

// Catches up with the box before an edit. If a costume or Back has changed the name meanwhile, the
// steps no longer lead to it.
pub fn NameEdits.begin(edit self, found: Draft) {
  if GivenName(found.text) != GivenName(@draft.text) { @history.clear() }
  if found != @draft { (@draft, @is_typing) = (found, false) }
}

// A run of typing is one step, until the caret is moved.
pub fn NameEdits.finish(edit self, made: Draft, is_typing: Bool) {
  if made.text != @draft.text {
    if not (is_typing and @is_typing) { @history.record(@draft) }
    @is_typing = is_typing
  }

  @draft = made
}

// Returns what the box should hold, or none if there's no step that way.
pub fn NameEdits.step(edit self, found: Draft, direction: Direction) -> Draft? {
  @begin(found)
  @is_typing = false
  has_moved = match direction {
    :back => @history.undo(edit @draft)
    :forward => @history.redo(edit @draft)
  }

  if has_moved { @draft } else { none }
}
