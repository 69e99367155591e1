// What keeps cloth in shape besides its warp: threads that won't stretch, and a little stiffness.
// Each is kept by moving its knots directly, which stays stable however hard the skirt is thrown
// about.
import ../rules/cut { Cut }
import ../rules/grid { columns, knot_at }
import ./form { Point }
import ./weave { Row, Thread, Weave, first_hanging, waist_row }

// Keeps two knots within a range of distances. `share` is how much of the moving `from` does.
pub data Link { from: u16, to: u16, shortest: F64, longest: F64, share: F64 }

// Cloth that's squeezed buckles into wrinkles finer than the grid, so it pushes back only gently.
const push_back = 0.03
pub const widest_fold = 0.075

// How far the weave can be skewed, in radians.
const skew = 0.45

spec fn holds(link: Link, thread: Thread) -> Bool {
  link.from == thread.from and link.to == thread.to and identical(link.longest, thread.length)
}

pub fn links_of(weave: Weave) -> List<Link> {
  // Each stitch of a gathered seam is held to its own length, as all the hanging weft is.
  claim every thread in weave.threads {
    if thread.grain == :weft and thread.to >= first_hanging {
      any link in result { holds(link, thread) }
    }
  }

  var hanging =
    weave.threads.filter(thread => thread.grain != :warp and thread.to / columns > waist_row)

  // Working down from the waist carries its pull to the hem in one pass. Taking every other column
  // first keeps the skirt from creeping one way round.
  hanging.sort_by(thread => (thread.to / columns, Int(thread.grain), thread.to % 2))
  hanging.map(thread => link_for(thread, weave.rows))
}

pub fn link_for(thread: Thread, rows: [Row]) -> Link {
  claim if thread.grain == :weft { holds(result, thread) }

  (upper, lower) = (rows[thread.from / columns], rows[thread.to / columns])
  length = thread.length
  var shortest = min(0.95 * length, widest_fold), longest = length
  if thread.grain == :bias {
    shortest = 0.0
    longest = (length * length + 2.0 * skew * lower.pitch * (lower.drop - upper.drop)).sqrt()
  }

  is_fixed = thread.from / columns == waist_row
  share = if is_fixed { 0.0 } else { lower.inertia / (upper.inertia + lower.inertia) }
  Link { from: u16(thread.from), to: u16(thread.to), shortest, longest, share }
}

pub fn Link.enforce(self, edit points: [Point]) {
  span = points[@to] - points[@from]
  squared = span.length_squared()
  if @shortest * @shortest <= squared <= @longest * @longest { return }

  length = squared.sqrt() + 1e-12
  excess = if length > @longest { length - @longest } else { (length - @shortest) * push_back }
  pull = span * (excess / length)
  points[@from] += pull * @share
  points[@to] -= pull * (1.0 - @share)
}

// Draws three knots toward a straight line. `stiffness` is the part of their bend that goes each
// tick.
pub data Hinge { before: u16, middle: u16, after: u16, stiffness: F64 }

pub fn hinges_of(rows: [Row], cut: Cut) -> List<Hinge> {
  var hinges = List<Hinge>()
  hem = rows.size - 1
  for row in waist_row + 1..=hem {
    body = cut.fabric.body + if row == hem { cut.trim.body } else { 0.0 }

    // The columns go 0, 3, 6 and so on, then 1, 4, 7, and then 2, 5, 8. A hinge moves three knots,
    // so no two in one of those rounds share any. Taken in plain order, each would pass its nudge
    // on to the next, and a stiff hem would creep one way round.
    for step in 0..columns {
      column = step * 3 % columns + step * 3 / columns
      hinges.push(hinge_at(row, column, 0, 1, 0.0012 + 0.006 * body))
      if waist_row + 1 < row < hem {
        hinges.push(hinge_at(row, column, 1, 0, 0.004 + 0.012 * cut.fabric.body))
      }
    }
  }

  hinges
}

fn hinge_at(row: Int, column: Int, down: Int, across: Int, stiffness: F64) -> Hinge {
  Hinge {
    before: u16(knot_at(row - down, column - across)),
    middle: u16(knot_at(row, column)),
    after: u16(knot_at(row + down, column + across)),
    stiffness,
  }
}

pub fn Hinge.enforce(self, edit points: [Point]) {
  bend = (points[@before] + points[@after]) * 0.5 - points[@middle]
  nudge = bend * (@stiffness / 3.0)
  points[@before] -= nudge
  points[@middle] += nudge * 2.0
  points[@after] -= nudge
}
