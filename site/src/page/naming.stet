// The box in which the chosen skirt is named.
//
// The wardrobe's name leads, and the box shows it. Only an edit or an Undo goes the other way: it
// changes the element first, and `name_skirt_from` then passes that text on to the wardrobe.
import browser
import ../rules/given_name { GivenName }
import ./name_input { BoxEvent, drop_excess }
import ./name_undo { name_undo }
import ./wardrobe

pub view NameBox() {
  // A name has its spaces tidied, so no space could be typed if the box showed just that. It shows
  // the text as it was typed, for as long as that spells the name and the box has the focus.
  var as_typed = ""
  live name = wardrobe.outfit.name
  live undo = name_undo(on.restore: name_skirt_from(value))

  fn name_skirt_from(box: HTMLInputElement) {
    @as_typed = box.value
    wardrobe.set_name(GivenName(@as_typed))
  }

  fn accept_edit(change: BoxEvent) {
    // Changing the box's text would break off a word that an input method is still composing.
    if not change.is_composing() {
      drop_excess(change.box)
      @undo.after_edit(change)
    }

    name_skirt_from(change.box)
  }

  <label class="name">
    "Name"
    <input
      dir="auto"
      autocomplete="off"
      placeholder={wardrobe.usual_name}
      value={if GivenName(@as_typed) == @name { @as_typed } else { @name.text }}
      on.keydown={@undo.obey_shortcut(event)}
      on.beforeinput={@undo.before_edit(BoxEvent(event.handle))}
      on.compositionstart={@undo.before_edit(BoxEvent(event.handle))}
      on.input={accept_edit(BoxEvent(event.handle))}
      on.compositionend={accept_edit(BoxEvent(event.handle))}
      on.blur={@as_typed = ""}
    />
  </label>
}
