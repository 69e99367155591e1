// The box in which the chosen skirt is named.
import browser
import ../rules/given_name { GivenName, kept_before_caret }
import ./wardrobe

pub view NameBox() {
  // The name has its spaces tidied, so the box keeps what's being typed, or no space could be.
  var typed = ""
  live name = wardrobe.outfit.name

  // Changing the box's text would break off a word that an input method is still composing.
  fn enter(change: browser.Event?) {
    box = change?.target?.as<HTMLInputElement>() else panic("only the box is typed in")
    if change?.as<browser.InputEvent>()?.is_composing != true { drop_excess(box) }
    @typed = box.value
    wardrobe.set_name(GivenName(@typed))
  }

  <label class="name">
    "Name"
    <input
      dir="auto"
      autocomplete="off"
      placeholder={wardrobe.usual_name}
      value={if GivenName(@typed) == @name { @typed } else { @name.text }}
      on.input={enter(browser.event_of(event.handle))}
      on.compositionend={enter(browser.event_of(event.handle))}
      on.blur={@typed = ""}
    />
  </label>
}

// The browser's own `maxlength` would count spare spaces, and an emoji as two or more.
fn drop_excess(box: HTMLInputElement) {
  units = box.value.to_utf16()
  caret = box.selection_end else units.size
  (before, after) = (Text.from_utf16(units[..caret]), Text.from_utf16(units[caret..]))
  kept = kept_before_caret(before, after)
  if kept != before { box.set_range_text(kept, 0, caret, :end) }
}
