// The view has no perspective, so widths on the screen are true to one scale.
import vectors { vec3 }
import ../physics/form { Point, Turn, turn_by }

// `scale` is in pixels to a meter.
pub data Camera { tilt: Turn, scale: F64 }

// The camera looks down by `tilt` radians.
pub fn Camera.new(tilt: F64, scale: F64) -> Camera { Camera { tilt: turn_by(tilt), scale } }

// In the result, x is to the right on the screen, y is up, and z is toward the viewer.
pub fn Camera.facing(self, point: Point) -> Point {
  (cosine, sine) = (@tilt.x, @tilt.y)
  vec3(point.x, point.y * cosine - point.z * sine, point.z * cosine + point.y * sine)
}

// Pixels to the right of the form's waist, down from it, and toward the viewer.
pub fn Camera.project(self, point: Point) -> Point {
  seen = @facing(point) * @scale
  vec3(seen.x, -seen.y, seen.z)
}
