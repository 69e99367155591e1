import ./presets { Preset }

test "two costumes keep their names, unless they're the same one" {
  (left, right) = (Preset.all[each(0..10)], Preset.all[each(0..10)])
  sides = if left == right { [" (left)", " (right)"] } else { ["", ""] }
  expect names_of(left.outfit().cut, right.outfit().cut)
    == ["{left.label}{sides[0]}", "{right.label}{sides[1]}"]
}

test "a cut that isn't a costume is named for its side, whatever is beside it" {
  tango = Preset.tango.outfit().cut
  own = Cut { ..tango, trim: :coins }
  expect names_of(own, own) == ["Left skirt", "Right skirt"]
  expect names_of(own, tango) == ["Left skirt", "Tango"]
  expect names_of(tango, own) == ["Tango", "Right skirt"]
}
