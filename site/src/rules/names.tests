import ./given_name { GivenName }
import ./presets { Preset }

test "two costumes keep their names, unless they're the same one" {
  (left, right) = (Preset.all[each(0..10)], Preset.all[each(0..10)])
  sides = if left == right { [" (left)", " (right)"] } else { ["", ""] }
  expect usual_names_of(left.outfit().cut, right.outfit().cut)
    == ["{left.label}{sides[0]}", "{right.label}{sides[1]}"]
}

test "a cut that isn't a costume is named for its side, whatever is beside it" {
  tango = Preset.tango.outfit().cut
  own = Cut { ..tango, trim: :coins }
  expect usual_names_of(own, own) == ["Left skirt", "Right skirt"]
  expect usual_names_of(own, tango) == ["Left skirt", "Tango"]
  expect usual_names_of(tango, own) == ["Tango", "Right skirt"]
}

fn named(preset: Preset, name: Str) -> Outfit {
  Outfit { ..preset.outfit(), name: GivenName(name) }
}

test "a skirt goes by her name, and one without is called what it was" {
  expect names_of(named(:swing, ""), named(:tango, "")) == ["Swing", "Tango"]
  expect names_of(named(:swing, "Gala"), named(:tango, "")) == ["Gala", "Tango"]
  expect names_of(named(:swing, ""), named(:swing, "Gala")) == ["Swing (left)", "Gala"]
  expect names_of(named(:swing, "Gala"), named(:swing, "gala")) == ["Gala", "gala"]
  expect names_of(named(:swing, "Tango"), named(:tango, "Swing")) == ["Tango", "Swing"]
}

test "a name that's also the other skirt's says which side it's on" {
  expect names_of(named(:swing, "Gala"), named(:tango, " Gala")) == ["Gala (left)", "Gala (right)"]
  expect names_of(named(:swing, "Tango"), named(:tango, "")) == ["Tango (left)", "Tango"]
  expect names_of(named(:swing, ""), named(:tango, "Swing")) == ["Swing", "Swing (right)"]
  expect names_of(named(:swing, "Swing (right)"), named(:swing, ""))
    == ["Swing (right) (left)", "Swing (right)"]
  expect names_of(named(:swing, "Zo\u{eb}"), named(:tango, "Zoe\u{308}"))
    == ["Zo\u{eb} (left)", "Zoe\u{308} (right)"]
}
