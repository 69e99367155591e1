// Undo and Redo in the Name box. The browser's own replays edits on whatever is in the box, so it
// garbles a name once the page has cut or replaced it.
import browser
import widgets/shortcuts
import ../rules/name_edits { Direction, NameEdits }
import ./name_input { BoxEvent, restore, snapshot_of }
import ./wardrobe

// `on.restore` is given the box, once an earlier or a later text has been put in it.
pub helper name_undo(on.restore: HTMLInputElement) {
  var edits = NameEdits(wardrobe.outfit.name)

  pub fn obey_shortcut(key: KeyEvent) {
    direction = direction_of(key) else return
    undo_or_redo(BoxEvent(key.handle), direction)
  }

  // Undo can come as an edit too, from a menu, or from the keys while the focus is elsewhere.
  pub fn before_edit(change: BoxEvent) {
    if change.history_direction() is some(direction) {
      undo_or_redo(change, direction)
    } else if not change.is_composing() {
      @edits.catch_up(snapshot_of(change.box))
    }
  }

  pub fn after_edit(change: BoxEvent) { @edits.record(snapshot_of(change.box), change.is_typing()) }

  fn undo_or_redo(request: BoxEvent, direction: Direction) {
    request.prevent_default()
    snapshot = @edits.undo_or_redo(snapshot_of(request.box), direction) else return
    restore(request.box, snapshot)
    on.restore(request.box)
  }
}

fn direction_of(key: KeyEvent) -> Direction? {
  match shortcuts.keys_of(key) else "" {
    "mod+z" => :back
    "mod+shift+z" => :forward
    "mod+y" if key.ctrl => :forward
    else => none
  }
}
