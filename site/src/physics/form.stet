// The shape of the dress form. Heights are in meters above its waist, and it faces along z.
import vectors { Vec2, Vec3, vec2, vec3 }

pub type Point = Vec3<F64>

pub const floor_height = -1.08

// A level slice of the form has straight front and back, and round ends. Below the hips, those ends
// are the two legs.
pub data Slice { height: F64, half_width: F64, half_depth: F64 }

// These are (height, half width, half depth), from the neck down to the ankles.
const slices: List<(F64, F64, F64)> = [
  (0.46, 0.043, 0.043), (0.41, 0.047, 0.046), (0.385, 0.075, 0.052), (0.345, 0.165, 0.058),
  (0.3, 0.168, 0.078), (0.2, 0.143, 0.108), (0.12, 0.122, 0.098), (0.035, 0.1, 0.094),
  (0.0, 0.1, 0.094), (-0.09, 0.128, 0.104), (-0.18, 0.152, 0.11), (-0.3, 0.15, 0.076),
  (-0.55, 0.108, 0.047), (-0.69, 0.112, 0.052), (-0.96, 0.08, 0.026), (-1.08, 0.08, 0.026),
]

pub fn slice_at(height: F64) -> Slice {
  below = slices.partition_point(slice => slice.0 > height).clamp(1, slices.size - 1)
  (upper, lower) = (slices[below - 1], slices[below])
  share = ((upper.0 - height) / (upper.0 - lower.0)).clamp(0.0, 1.0)
  Slice {
    height,
    half_width: upper.1 + (lower.1 - upper.1) * share,
    half_depth: upper.2 + (lower.2 - upper.2) * share,
  }
}

// A turn about the stand's axis, as its cosine and sine. A positive one carries the front of the
// form to the viewer's right.
pub type Turn = Vec2<F64>

pub fn turn_by(angle: F64) -> Turn { vec2(angle.cos(), angle.sin()) }

pub fn turned(point: Point, turn: Turn) -> Point {
  vec3(point.x * turn.x + point.z * turn.y, point.y, point.z * turn.x - point.x * turn.y)
}

// The velocity of a point that goes round the axis at one radian a second.
pub fn forward_at(point: Point) -> Point { vec3(point.z, 0.0, -point.x) }

// Cloth keeps this far from the form's surface.
const clearance = 0.006

// Below the waist, no part of the form is further than this from the axis.
const widest = 0.152 + clearance

// Where a point of cloth goes if it's inside the form. Cloth can't pass between the legs.
pub fn pushed_out(point: Point, turn: Turn) -> Point? {
  if point.xz().length_squared() > widest * widest { return none }
  local = turned(point, vec2(turn.x, -turn.y))
  slice = slice_at(point.y)
  straight = slice.half_width - slice.half_depth
  core = vec3(local.x.clamp(-straight, straight), local.y, 0.0)

  // Knots are far apart by the knees, and the cloth between two would cut through a leg.
  padding = (0.1 * (-0.3 - point.y)).clamp(0.0, 0.025)
  radius = slice.half_depth + clearance + padding
  if (local - core).length_squared() >= radius * radius { return none }
  outward = (local - core).normalize() else vec3(0.0, 0.0, 1.0)
  turned(core + outward * radius, turn)
}
