// A sewn skirt in motion.
import vectors { vec3 }
import ../rules/cut { Fitted }
import ../rules/grid { Grid, columns, knot_at }
import ../rules/pattern { draft }
import ./air
import ./drape { drape, gravity }
import ./folds
import ./form { Form, Point, Turn, forward_at, turn_by, turned }
import ./links { Hinge, Link, hinges_of, links_of }
import ./pose { Pose }
import ./stitching { Stitching }
import ./turntable { Turntable, tick }
import ./warp { Warp }
import ./weave { Row, are_limited, first_hanging, sew }

// Drag and friction change slowly, so they're worked out only once in this many ticks.
const ticks_per_drag = 4

// This keeps a tick short. Any strain that's left over waits for the next.
const max_landings = 16

// Cloth this near to the axis is lying on the standard form, or on folds that are.
const contact_radius = 0.17

pub type Cloth {
  pub readonly fitted: Fitted,
  pub readonly form: Form,
  pub readonly grid: Grid,
  pub readonly rows: List<Row>,
  pub readonly pose: Pose,
  pub readonly velocities: List<Point>,
  warp: Warp,
  links: List<Link>,
  stitching: Stitching,
  hinges: List<Hinge>,
  waistband: List<Point>,  // Its knots, before the stand has turned.
  targets: List<Point>,    // Where each knot is heading, during a tick.
  ticks: Int = 0,
  guessed_until: Int = 0,
  last_turned: Int = 0,  // The latest tick in which the stand was moving.
}
  // However the cloth moves, each knot is held to the reach that the cut gives its row.
  claim are_limited(@rows, draft(@fitted), @grid)
  claim @pose.is_held_by(@rows)
  claim @form.size == @fitted.size
  claim every method { @fitted == old @fitted }

// Sews a cut, and puts it on a stand that may already be spinning.
pub fn Cloth.new(fitted: Fitted, stand: Turntable = Turntable {}) -> Cloth {
  claim result.fitted == fitted

  weave = sew(fitted)
  folded = drape(weave.rows, stand.speed)
  var cloth = Cloth {
    fitted,
    form: Form(fitted.size),
    grid: weave.grid,
    rows: weave.rows,
    pose: Pose(weave.rows),
    velocities: List.filled(folded.size, Point.zero()),
    warp: Warp(weave),
    links: links_of(weave),
    stitching: Stitching(weave),
    hinges: hinges_of(weave.rows, fitted.cut),
    waistband: folded[..first_hanging],
    targets: folded,
  }

  turn = turn_by(stand.angle)
  for knot, point in folded { cloth.pose.place(knot, turned(point, turn)) }
  cloth.ease_into(stand)
  cloth
}

// Lets the threads find their lengths without gathering speed, and then sets the cloth turning.
fn Cloth.ease_into(edit self, stand: Turntable) {
  for _ in 0..40 {
    @advance(Turntable { angle: stand.angle })
    @velocities.fill(Point.zero())
  }

  for knot, point in @pose.points { @velocities[knot] = forward_at(point) * stand.speed }
  if not stand.is_still() { @guessed_until = @ticks + (1.0 / tick).to_int_clamped() }
}

// For a second after it's sewn in mid-spin, a skirt's shape owes more to `drape` than to its
// motion.
pub fn Cloth.is_still_a_guess(self) -> Bool { @ticks < @guessed_until }

// Follows a stand that has just moved on by one tick.
pub fn Cloth.advance(edit self, stand: Turntable) {
  if not stand.is_still() { @last_turned = @ticks }
  if @ticks % ticks_per_drag == 0 {
    air.drag(edit @velocities, @pose, @rows, tick * F64(ticks_per_drag))
    @rub(stand.speed)
    @settle()
  }

  turn = turn_by(stand.angle)
  @fly_freely(turn)
  for hinge in @hinges { hinge.enforce(edit @targets) }
  for start in first_hanging..@targets.size by columns {
    folds.spread_out(edit @targets[start..start + columns])
  }

  for link in @links { link.enforce(edit @targets) }
  @warp.enforce(edit @targets)
  @velocities.fill(Point.zero())

  // Landing against the legs or the limit on flare can pull a seam long again.
  for _ in 0..max_landings {
    @stitching.draw_tight(edit @targets, edit @warp)
    @land(turn)
    if not @stitching.is_strained(@pose.points) { break }
    for knot, point in @pose.points { @targets[knot] = point }
  }

  @ticks += 1
}

fn Cloth.fly_freely(edit self, turn: Turn) {
  for knot, point in @waistband { @targets[knot] = turned(point, turn) }
  for knot in first_hanging..@targets.size {
    velocity = @velocities[knot] - vec3(0.0, gravity * tick, 0.0)
    @targets[knot] = @pose.points[knot] + velocity * tick
  }
}

// Moves each knot as near to its target as the form and the pattern let it get, and adds the
// move to its velocity.
fn Cloth.land(edit self, turn: Turn) {
  for knot, target in @targets {
    before = copy @pose.points[knot]
    @pose.place(knot, @form.pushed_out(target, turn) else target)
    @velocities[knot] += (@pose.points[knot] - before) * (1.0 / tick)
  }
}

// Friction evens out the speeds of neighboring knots. It also resists any twisting of the skirt,
// and most of all where the cloth is wound on the form.
fn Cloth.rub(edit self, spin: F64) {
  for hinge in @hinges { Hinge { ..hinge, stiffness: 0.04 }.enforce(edit @velocities) }
  contact = contact_radius + @form.hip_growth
  for knot, point in @pose.points {
    forward = forward_at(point)
    squared = forward.length_squared() + 1e-9
    slip = spin - @velocities[knot].dot(forward) / squared
    is_touching = squared < contact * contact
    grip = if is_touching { 0.05 } else { 0.007 + min(0.0016 * slip.abs(), 0.03) }
    @velocities[knot] += forward * (slip * grip)
  }
}

// Tightly packed folds would jostle for ever, so once a skirt has had time to unwind, they stick.
fn Cloth.settle(edit self) {
  still_seconds = F64(@ticks - @last_turned) * tick
  if still_seconds < 2.5 { return }
  kept = 1.0 - min(0.04 * (still_seconds - 2.5), 0.12)
  for edit velocity in @velocities { velocity *= kept }
}
