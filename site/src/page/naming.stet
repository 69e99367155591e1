// The box in which the chosen skirt is named.
import browser
import widgets/shortcuts
import ../rules/given_name { GivenName, kept_before_caret }
import ../rules/name_edits { Direction, Draft, NameEdits }
import ./wardrobe

pub view NameBox() {
  // The name has its spaces tidied, so the box keeps what's being typed, or no space could be.
  var typed = ""
  live name = wardrobe.outfit.name

  // The browser's own Undo replays edits on whatever is in the box, so it garbles a name once the
  // page has cut or replaced it.
  var edits = NameEdits(wardrobe.outfit.name)

  fn use_text_of(box: HTMLInputElement) {
    @typed = box.value
    wardrobe.set_name(GivenName(@typed))
  }

  // Undo can come this way from a menu, or from the keys while the focus is elsewhere.
  fn prepare(change: browser.Event) {
    match kind_of(change) {
      "historyUndo" => step(change, :back)
      "historyRedo" => step(change, :forward)
      else => if not is_composing(change) { @edits.begin(draft_in(box_of(change))) }
    }
  }

  // Changing the box's text would break off a word that an input method is still composing.
  fn enter(change: browser.Event) {
    box = box_of(change)
    if not is_composing(change) {
      drop_excess(box)
      @edits.finish(draft_in(box), typing_kinds.has(kind_of(change)))
    }

    use_text_of(box)
  }

  fn press(key: KeyEvent) {
    match shortcuts.keys_of(key) else "" {
      "mod+z" => step(event_for(key.handle), :back)
      "mod+shift+z" => step(event_for(key.handle), :forward)
      "mod+y" if key.ctrl => step(event_for(key.handle), :forward)
      else => return
    }
  }

  fn step(request: browser.Event, direction: Direction) {
    request.prevent_default()
    box = box_of(request)
    draft = @edits.step(draft_in(box), direction) else return
    box.focus()
    box.value = draft.text
    box.set_selection_range(draft.start, draft.end)
    use_text_of(box)
  }

  <label class="name">
    "Name"
    <input
      dir="auto"
      autocomplete="off"
      placeholder={wardrobe.usual_name}
      value={if GivenName(@typed) == @name { @typed } else { @name.text }}
      on.keydown={press(event)}
      on.beforeinput={prepare(event_for(event.handle))}
      on.compositionstart={prepare(event_for(event.handle))}
      on.input={enter(event_for(event.handle))}
      on.compositionend={enter(event_for(event.handle))}
      on.blur={@typed = ""}
    />
  </label>
}

const typing_kinds: List<Text> = ["insertText", "deleteContentBackward", "deleteContentForward"]

fn event_for(handle: EventHandle) -> browser.Event {
  browser.event_of(handle) else panic("a handler has its event")
}

fn box_of(event: browser.Event) -> HTMLInputElement {
  event.target?.as<HTMLInputElement>() else panic("only the box is typed in")
}

fn kind_of(event: browser.Event) -> Text { event.as<browser.InputEvent>()?.input_type else "" }

fn is_composing(event: browser.Event) -> Bool {
  event.as<browser.InputEvent>()?.is_composing == true
}

fn draft_in(box: HTMLInputElement) -> Draft {
  Draft { text: box.value, start: box.selection_start else 0, end: box.selection_end else 0 }
}

// The browser's own `maxlength` would count spare spaces, and an emoji as two or more.
fn drop_excess(box: HTMLInputElement) {
  units = box.value.to_utf16()
  caret = box.selection_end else units.size
  (before, after) = (Text.from_utf16(units[..caret]), Text.from_utf16(units[caret..]))
  kept = kept_before_caret(before, after)
  if kept != before { box.set_range_text(kept, 0, caret, :end) }
}
