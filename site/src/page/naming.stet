// The box in which the chosen skirt is named.
import ../rules/given_name { GivenName }
import ./wardrobe

pub view NameBox() {
  // The name has its spaces tidied, so the box keeps what's being typed, or no space could be.
  var typed = ""
  live name = wardrobe.outfit.name

  fn enter(text: Str) {
    @typed = text
    wardrobe.set_name(GivenName(text))
  }

  <label class="name">
    "Name"
    <input
      dir="auto"
      autocomplete="off"
      placeholder={wardrobe.usual_name}
      value={if GivenName(@typed) == @name { @typed } else { @name.text }}
      on.input={enter(value)}
      on.blur={@typed = ""}
    />
  </label>
}
