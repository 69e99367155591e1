import unicode
import ./given_name { GivenName }
import ./presets { Preset }

test "two costumes keep their names, unless they're the same one" {
  (left, right) = (Preset.all[each(0..10)], Preset.all[each(0..10)])
  sides = if left == right { [" (left)", " (right)"] } else { ["", ""] }
  expect usual_names_of(left.outfit().cut, right.outfit().cut)
    == ["{left.label}{sides[0]}", "{right.label}{sides[1]}"]
}

test "a cut that isn't a costume is named for its side, whatever is beside it" {
  tango = Preset.tango.outfit().cut
  own = Cut { ..tango, trim: :coins }
  expect usual_names_of(own, own) == ["Left skirt", "Right skirt"]
  expect usual_names_of(own, tango) == ["Left skirt", "Tango"]
  expect usual_names_of(tango, own) == ["Tango", "Right skirt"]
}

fn named(preset: Preset, name: Str) -> Outfit {
  Outfit { ..preset.outfit(), name: GivenName(name) }
}

test "a skirt goes by her name, and one without is called what it was" {
  expect names_of(named(:swing, ""), named(:tango, "")) == ["Swing", "Tango"]
  expect names_of(named(:swing, "Gala"), named(:tango, "")) == ["Gala", "Tango"]
  expect names_of(named(:swing, ""), named(:swing, "Gala")) == ["Swing (left)", "Gala"]
  expect names_of(named(:swing, "Gala"), named(:swing, "gala")) == ["Gala", "gala"]
  expect names_of(named(:swing, "Tango"), named(:tango, "Swing")) == ["Tango", "Swing"]
}

test "a name that's also the other skirt's says which side it's on" {
  expect names_of(named(:swing, "Gala"), named(:tango, " Gala")) == ["Gala (left)", "Gala (right)"]
  expect names_of(named(:swing, "Tango"), named(:tango, "")) == ["Tango (left)", "Tango"]
  expect names_of(named(:swing, ""), named(:tango, "Swing")) == ["Swing", "Swing (right)"]
  expect names_of(named(:swing, "Swing (right)"), named(:swing, ""))
    == ["Swing (right) (left)", "Swing (right)"]
  expect names_of(named(:swing, "Zo\u{eb}"), named(:tango, "Zoe\u{308}"))
    == ["Zo\u{eb} (left)", "Zoe\u{308} (right)"]
}

// These draw nothing: spaces and joiners of no width, marks of direction, a soft hyphen, a
// variation selector, a tag, fillers, controls, blank Braille and a picture's placeholder.
const unseen: List<Text> = [
  "\u{200b}", "\u{200c}", "\u{200d}", "\u{2060}", "\u{feff}", "\u{34f}", "\u{200e}", "\u{2066}",
  "\u{ad}", "\u{fe0f}", "\u{e0067}", "\u{3164}", "\u{1}", "\u{7f}", "\u{2800}", "\u{fffc}",
]

const wanted_names: List<Text> = [
  "",
  "Gala",
  "Act 2",
  "Zo\u{eb}",
  "Zoe\u{308}",
  "Swing",
  "Swing (right)",
  "Midsummer night waltz in blue",
]

// One of the wanted names, and the places where something unseen has got into it.
data Pasted { name: u8, extras: List<(u8, u8)> }

fn Pasted.clean(self) -> Text { wanted_names[Int(@name) % wanted_names.size] }

fn Pasted.text(self) -> Text {
  var pieces = List<Text>()
  for character in " {@clean().replace(" ", "  ")} ".chars { pieces.push("{character}") }
  for (place, extra) in @extras {
    pieces.insert(Int(place) % (pieces.size + 1), unseen[Int(extra) % unseen.size])
  }

  pieces.join("")
}

fn as_seen(name: Str) -> Text {
  var seen: Text = name
  for character in unseen { seen = seen.replace(character, "") }
  unicode.nfc(seen)
}

test "each skirt has a name that can be seen, and what can't be seen makes no difference to it" (
  left: Pasted,
  right: Pasted,
  other: Preset,
) {
  seen = names_of(named(:swing, left.text()), named(other, right.text())).map(as_seen)
  expect not seen.any(name => name.is_blank()) and seen[0] != seen[1]
  expect seen == names_of(named(:swing, left.clean()), named(other, right.clean())).map(as_seen)
}
