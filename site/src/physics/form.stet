// The shape of the dress form. Heights are in meters above its waist, and it faces along z.
import vectors { Vec2, Vec3, vec2, vec3 }
import ../rules/measurements { Measurements, standard_size }

pub type Point = Vec3<F64>

// Cloth keeps this far from the form's surface.
const clearance = 0.006

// A level slice of the form has straight front and back, and round ends. Below the hips, those ends
// are the two legs.
pub data Slice { height: F64, half_width: F64, half_depth: F64 }

// The form at the standard size, from the neck down. At another size, each level grows by a share
// of the waist's growth and a share of the hips'.
table Level | height: F64 | half_width: F64 | half_depth: F64 | of_waist: F64 | of_hips: F64 {
  neck      | 0.46        | 0.043           | 0.043           | 0.2           | 0.2
  throat    | 0.41        | 0.047           | 0.046           | 0.2           | 0.2
  collar    | 0.385       | 0.075           | 0.052           | 0.3           | 0.2
  shoulders | 0.345       | 0.165           | 0.058           | 0.3           | 0.2
  chest     | 0.3         | 0.168           | 0.078           | 0.35          | 0.2
  bust      | 0.2         | 0.143           | 0.108           | 0.6           | 0.2
  ribs      | 0.12        | 0.122           | 0.098           | 0.8           | 0.1
  midriff   | 0.035       | 0.1             | 0.094           | 1.0           | 0.0
  waist     | 0.0         | 0.1             | 0.094           | 1.0           | 0.0
  high_hips | -0.09       | 0.128           | 0.104           | 0.365         | 0.635
  hips      | -0.18       | 0.152           | 0.11            | 0.0           | 1.0
  seat      | -0.3        | 0.15            | 0.076           | 0.0           | 1.0
  knees     | -0.55       | 0.108           | 0.047           | 0.0           | 1.0
  calves    | -0.69       | 0.112           | 0.052           | 0.0           | 1.0
  ankles    | -0.96       | 0.08            | 0.026           | 0.0           | 0.6
  soles     | -1.08       | 0.08            | 0.026           | 0.0           | 0.6
}

fn growth(cm: Int, standard_cm: Int) -> F64 { F64(cm) / F64(standard_cm) - 1.0 }

// Where a height on the standard form is at another size. The torso changes half as much as the
// legs.
pub fn height_for(size: Measurements, standard_height: F64) -> F64 {
  share = if standard_height > 0.0 { 0.5 } else { 1.0 }
  standard_height * (1.0 + share * growth(size.to_floor_cm, standard_size.to_floor_cm))
}

pub fn floor_height(size: Measurements) -> F64 { height_for(size, Level.soles.height) }

// It's the cloth's path round the form that grows in proportion, so the clearance counts too.
fn Level.grown(self, size: Measurements, length: F64) -> F64 {
  by_waist = @of_waist * growth(size.waist_cm, standard_size.waist_cm)
  by_hips = @of_hips * growth(size.hips_cm, standard_size.hips_cm)
  length + (length + clearance) * (by_waist + by_hips)
}

fn Level.slice_for(self, size: Measurements) -> Slice {
  // Hips that are hardly more than the waist are as round as it is.
  is_hips = self is :high_hips | :hips
  least_depth = if is_hips { Level.waist.grown(size, Level.waist.half_depth) } else { 0.0 }
  Slice {
    height: height_for(size, @height),
    half_width: @grown(size, @half_width),
    half_depth: max(@grown(size, @half_depth), least_depth),
  }
}

pub type Form {
  pub readonly size: Measurements,
  pub readonly hip_growth: F64,  // How much further out each hip is than at the standard size.
  slices: List<Slice>,
  widest: F64,  // Below the waist, the form keeps no cloth further than this from the axis.
}

pub fn Form.new(size: Measurements) -> Form {
  slices = Level.all.map(level => level.slice_for(size))
  hip_growth = slices[Int(Level.hips)].half_width - Level.hips.half_width
  var widest = 0.0
  for slice in slices[Int(Level.waist)..] {
    widest = max(widest, slice.half_width + clearance + padding_at(slices, slice.height))
  }

  Form { size, hip_growth, slices, widest }
}

pub fn Form.slice_at(self, height: F64) -> Slice {
  below = @slices.partition_point(slice => slice.height > height).clamp(1, @slices.size - 1)
  (upper, lower) = (@slices[below - 1], @slices[below])
  share = ((upper.height - height) / (upper.height - lower.height)).clamp(0.0, 1.0)
  Slice {
    height,
    half_width: upper.half_width + (lower.half_width - upper.half_width) * share,
    half_depth: upper.half_depth + (lower.half_depth - upper.half_depth) * share,
  }
}

// Knots are far apart by the knees, and the cloth between two would cut through a leg.
fn padding_at(slices: [Slice], height: F64) -> F64 {
  (0.1 * (slices[Int(Level.seat)].height - height)).clamp(0.0, 0.025)
}

// A turn about the stand's axis, as its cosine and sine. A positive one carries the front of the
// form to the viewer's right.
pub type Turn = Vec2<F64>

pub fn turn_by(angle: F64) -> Turn { vec2(angle.cos(), angle.sin()) }

pub fn turned(point: Point, turn: Turn) -> Point {
  vec3(point.x * turn.x + point.z * turn.y, point.y, point.z * turn.x - point.x * turn.y)
}

// The velocity of a point that goes round the axis at one radian a second.
pub fn forward_at(point: Point) -> Point { vec3(point.z, 0.0, -point.x) }

// Where a point of cloth goes if it's inside the form. Cloth can't pass between the legs.
pub fn Form.pushed_out(self, point: Point, turn: Turn) -> Point? {
  if point.xz().length_squared() > @widest * @widest { return none }
  local = turned(point, vec2(turn.x, -turn.y))
  slice = @slice_at(point.y)
  straight = slice.half_width - slice.half_depth
  core = vec3(local.x.clamp(-straight, straight), local.y, 0.0)
  radius = slice.half_depth + clearance + padding_at(@slices, point.y)
  if (local - core).length_squared() >= radius * radius { return none }
  outward = (local - core).normalize() else vec3(0.0, 0.0, 1.0)
  turned(core + outward * radius, turn)
}
