// What the two skirts are called.
import ./cut { Cut }
import ./given_name { appearance }
import ./outfit { Outfit }
import ./presets { preset_with }

// Returns the left skirt's name, and then the right's.
pub fn names_of(left: Outfit, right: Outfit) -> List<Text> {
  // A dancer can always tell which skirt is meant.
  claim result.size == 2 and result[0] != result[1]
  tested claim appearance(result[0]) != appearance(result[1])

  // A skirt with an empty box is called what it always was, whatever the other is named.
  spec unnamed = usual_names_of(left.cut, right.cut)
  claim if left.name.text == "" { result[0] == unnamed[0] }
  claim if right.name.text == "" { result[1] == unnamed[1] }

  // Her name is used as it is, unless it looks like the other skirt's.
  spec wanted_left = if left.name.text == "" { unnamed[0] } else { left.name.text }
  spec wanted_right = if right.name.text == "" { unnamed[1] } else { right.name.text }
  spec is_shared = appearance(wanted_left) == appearance(wanted_right)
  claim if left.name.text != "" {
    result[0] == if is_shared { "{left.name.text} (left)" } else { left.name.text }
  }

  claim if right.name.text != "" {
    result[1] == if is_shared { "{right.name.text} (right)" } else { right.name.text }
  }

  usual = usual_names_of(left.cut, right.cut)
  on_left = if left.is_named() { left.name.text } else { usual[0] }
  on_right = if right.is_named() { right.name.text } else { usual[1] }
  if appearance(on_left) != appearance(on_right) { return [on_left, on_right] }

  [
    if left.is_named() { "{on_left} (left)" } else { on_left },
    if right.is_named() { "{on_right} (right)" } else { on_right },
  ]
}

// What the left skirt and the right one are called if she hasn't named them.
pub fn usual_names_of(left: Cut, right: Cut) -> List<Text> {
  claim result.size == 2 and result[0] != result[1]

  (on_left, on_right) = (preset_with(left), preset_with(right))
  if on_left is some(costume) and on_right == costume {
    return ["{costume.label} (left)", "{costume.label} (right)"]
  }

  [on_left?.label else "Left skirt", on_right?.label else "Right skirt"]
}
