// What the two skirts are called.
import ./cut { Cut }
import ./presets { preset_with }

// Returns the left skirt's name, and then the right's.
pub fn names_of(left: Cut, right: Cut) -> List<Text> {
  // A dancer can always tell which skirt is meant.
  claim result.size == 2 and result[0] != result[1]

  [preset_with(left)?.label else "Your cut", preset_with(right)?.label else "Your cut"]
}
