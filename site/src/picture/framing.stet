// Fits the stands on the stage. Each has a place of equal width, and all are at the same scale.
// Places count the skirts that are shown, from the left, so a skirt that's alone is in place 0.
import ../physics/form { floor_height, height_for }
import ../physics/turntable { turntable_radius }
import ../rules/measurements { Measurements }
import ./camera { Camera }

// Lengths are in CSS pixels, but `reach`, which is the widest skirt's in meters.
pub data Framing { width: F64, height: F64, places: Int, reach: F64, tilt: F64, size: Measurements }
  where places > 0

// A narrow skirt still needs room for the turntable, which is wider than any form.
fn Framing.radius(self) -> F64 { max(@reach, turntable_radius) }

// How many meters of the picture are above the waist, and how many below.
fn Framing.extent(self) -> (F64, F64) {
  (cosine, sine) = (@tilt.cos(), @tilt.sin())
  torso = max(height_for(@size, 0.56) * cosine, turntable_radius * sine + 0.3 * cosine)
  above = max(torso, @radius() * sine + 0.1 * cosine)
  below = max((0.06 - floor_height(@size)) * cosine + 0.34 * sine, @radius() * sine + 0.4 * cosine)
  (above + 0.07, below + 0.05)
}

pub fn Framing.camera(self) -> Camera {
  (above, below) = @extent()
  place_meters = 2.0 * @radius() + 0.1
  Camera(@tilt, min(@width / F64(@places) / place_meters, @height / (above + below)))
}

// Where the waist of the form in a place is drawn.
pub fn Framing.origin(self, place: Int) -> (F64, F64) {
  (above, below) = @extent()
  x = @width * (F64(place) + 0.5) / F64(@places)
  (x, (@height + (above - below) * @camera().scale) / 2.0)
}

// The camera glides to a new tilt or distance, but follows the canvas's size and the form's at
// once.
pub fn Framing.eased_toward(self, wanted: Framing, seconds: F64) -> Framing {
  Framing {
    ..wanted,
    reach: eased(@reach, wanted.reach, seconds),
    tilt: eased(@tilt, wanted.tilt, seconds),
  }
}

fn eased(from: F64, to: F64, seconds: F64) -> F64 {
  if from.is_near(to, 0.001) { to } else { to + (from - to) * (-8.0 * seconds).exp() }
}
