// A sewn skirt in motion.
import math { tau }
import vectors { vec3 }
import ../rules/cut { Cut }
import ../rules/grid { Grid, columns, knot_at }
import ./air
import ./folds
import ./form { Point, Turn, pushed_out, turn_by, turned }
import ./links { Hinge, Link, hinges_of, links_of }
import ./pose { Pose }
import ./turntable { Turntable, tick }
import ./warp { Warp }
import ./weave { Row, first_hanging, sew }

const gravity = 9.81

// Drag and friction change slowly, so they're worked out only once in this many ticks.
const ticks_per_drag = 4

// Cloth this near to the axis is lying on the form, or on folds that are.
const contact_radius = 0.17

pub type Cloth {
  pub readonly grid: Grid,
  pub readonly rows: List<Row>,
  pub readonly pose: Pose,
  pub readonly velocities: List<Point>,
  warp: Warp,
  links: List<Link>,
  hinges: List<Hinge>,
  waistband: List<Point>,  // Its knots, before the stand has turned.
  targets: List<Point>,    // Where each knot is heading, during a tick.
  ticks: Int = 0,
}

// Sews a cut, and hangs it on a stand that's at `angle`.
pub fn Cloth.new(cut: Cut, angle: F64) -> Cloth {
  weave = sew(cut)
  folded = List.filled_by(
    weave.rows.size * columns,
    knot => in_folds(weave.rows[knot / columns], knot % columns),
  )
  var cloth = Cloth {
    grid: weave.grid,
    rows: weave.rows,
    pose: Pose(weave.rows),
    velocities: List.filled(folded.size, Point.zero()),
    warp: Warp(weave),
    links: links_of(weave),
    hinges: hinges_of(weave.rows, cut),
    waistband: folded[..first_hanging],
    targets: folded,
  }

  turn = turn_by(angle)
  for knot, point in folded { cloth.pose.place(knot, turned(point, turn)) }
  cloth
}

// A guess at how a skirt hangs: a slim bell, with the spare cloth in slightly uneven folds.
fn in_folds(row: Row, column: Int) -> Point {
  folds = 11.0
  around = tau * F64(column) / F64(columns)
  drop = max(row.drop, 0.0)
  bell = min(row.reach, 0.106 + 0.3 * min(drop, 0.18) + 0.12 * drop)
  fold_depth = 1.3 * (row.reach * row.reach - bell * bell).sqrt() / folds
  radius =
    bell + fold_depth * (folds * around + (2.0 * around).sin() + 0.8 * (3.0 * around).cos()).sin()
  vec3(radius * around.sin(), -0.97 * row.drop, radius * around.cos())
}

// Follows a stand that has just moved on by one tick.
pub fn Cloth.advance(edit self, stand: Turntable) {
  if @ticks % ticks_per_drag == 0 {
    air.drag(edit @velocities, @pose, @rows, tick * F64(ticks_per_drag))
    @rub(stand.speed)
  }

  turn = turn_by(stand.angle)
  @fly_freely(turn)
  for hinge in @hinges { hinge.enforce(edit @targets) }
  for start in first_hanging..@targets.size by columns {
    folds.spread_out(edit @targets[start..start + columns])
  }

  for link in @links { link.enforce(edit @targets) }
  @warp.enforce(edit @targets)
  @land(turn)
  @ticks += 1
}

fn Cloth.fly_freely(edit self, turn: Turn) {
  for knot, point in @waistband { @targets[knot] = turned(point, turn) }
  for knot in first_hanging..@targets.size {
    velocity = @velocities[knot] - vec3(0.0, gravity * tick, 0.0)
    @targets[knot] = @pose.points[knot] + velocity * tick
  }
}

// Moves each knot as near to its target as the form and the pattern let it get.
fn Cloth.land(edit self, turn: Turn) {
  for knot, target in @targets {
    before = copy @pose.points[knot]
    @pose.place(knot, pushed_out(target, turn) else target)
    @velocities[knot] = (@pose.points[knot] - before) * (1.0 / tick)
  }
}

// Friction evens out the speeds of neighboring knots. It also resists any twisting of the skirt,
// and most of all where the cloth is wound on the form.
fn Cloth.rub(edit self, spin: F64) {
  for hinge in @hinges { Hinge { ..hinge, stiffness: 0.12 }.enforce(edit @velocities) }
  for knot, point in @pose.points {
    forward = vec3(point.z, 0.0, -point.x)
    squared = forward.length_squared() + 1e-9
    slip = spin - @velocities[knot].dot(forward) / squared
    is_touching = squared < contact_radius * contact_radius
    grip = if is_touching { 0.05 } else { 0.007 + min(0.0016 * slip.abs(), 0.03) }
    @velocities[knot] += forward * (slip * grip)
  }
}
