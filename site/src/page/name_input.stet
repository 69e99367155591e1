// Reads and writes the Name box's element, and reads the browser's events on it.
import browser
import ../rules/given_name { kept_before_caret }
import ../rules/name_edits { Direction, Snapshot }

pub type BoxEvent { event: browser.Event, pub readonly box: HTMLInputElement }

pub fn BoxEvent.new(handle: EventHandle) -> BoxEvent {
  event = browser.event_of(handle) else panic("a handler has its event")
  box = event.target?.as<HTMLInputElement>() else panic("only the box is typed in")
  BoxEvent { event, box }
}

fn BoxEvent.input_type(self) -> Text { @event.as<browser.InputEvent>()?.input_type else "" }

// Whether it's one key's worth of change, unlike a paste or a cut.
pub fn BoxEvent.is_typing(self) -> Bool {
  @input_type() is "insertText" | "deleteContentBackward" | "deleteContentForward"
}

// Whether an input method, as for Chinese, is in the middle of a word.
pub fn BoxEvent.is_composing(self) -> Bool { @event.as<browser.InputEvent>()?.is_composing == true }

// Which way the browser means to go through its own steps, if it's about to.
pub fn BoxEvent.history_direction(self) -> Direction? {
  match @input_type() {
    "historyUndo" => :back
    "historyRedo" => :forward
    else => none
  }
}

pub fn BoxEvent.prevent_default(self) { @event.prevent_default() }

pub fn snapshot_of(box: HTMLInputElement) -> Snapshot {
  Snapshot { text: box.value, start: box.selection_start else 0, end: box.selection_end else 0 }
}

pub fn restore(box: HTMLInputElement, snapshot: Snapshot) {
  box.focus()
  box.value = snapshot.text
  box.set_selection_range(snapshot.start, snapshot.end)
}

// The browser's own `maxlength` would count spare spaces, and an emoji as two or more.
pub fn drop_excess(box: HTMLInputElement) {
  units = box.value.to_utf16()
  caret = box.selection_end else units.size
  (before, after) = (Text.from_utf16(units[..caret]), Text.from_utf16(units[caret..]))
  kept = kept_before_caret(before, after)
  if kept != before { box.set_range_text(kept, 0, caret, :end) }
}
