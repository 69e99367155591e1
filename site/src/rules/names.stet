// What the two skirts are called.
import ./cut { Cut }
import ./presets { preset_with }

// Returns the left skirt's name, and then the right's.
pub fn names_of(left: Cut, right: Cut) -> List<Text> {
  // A dancer can always tell which skirt is meant.
  claim result.size == 2 and result[0] != result[1]

  (on_left, on_right) = (preset_with(left), preset_with(right))
  if on_left is some(costume) and on_right == costume {
    return ["{costume.label} (left)", "{costume.label} (right)"]
  }

  [on_left?.label else "Left skirt", on_right?.label else "Right skirt"]
}
