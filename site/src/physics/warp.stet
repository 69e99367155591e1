// The warp carries the whole skirt, and would stretch if its threads were shortened one at a time.
// So each column's tensions are found all at once. A thread pulls only on the two beside it, which
// makes their equations tridiagonal, and one pass down and one back up solves them.
import ../rules/grid { columns }
import ./form { Point }
import ./weave { Weave, first_hanging }

// The thread above a knot. The fields after `mobility` are worked out afresh in each tick.
type Strand {
  length: F64 = 0.0,
  mobility: F64 = 0.0,  // One over the knot's mass, or 0 if it's fixed.
  direction: Point = Point.zero(),
  coupling: F64 = 0.0,  // How much of the next thread's tension this one takes on.
  tension: F64 = 0.0,
}

pub type Warp { strands: List<Strand> }

pub fn Warp.new(weave: Weave) -> Warp {
  var strands = List.filled(weave.rows.size * columns, Strand {})
  for thread in weave.threads {
    if thread.grain != :warp or thread.to < first_hanging { continue }
    mobility = 1.0 / weave.rows[thread.to / columns].inertia
    strands[thread.to] = Strand { length: thread.length, mobility }
  }

  Warp { strands }
}

pub fn Warp.enforce(edit self, edit points: [Point]) {
  @measure(points)
  @pass_down()
  for knot in reverse first_hanging..points.size {
    below = if knot + columns < points.size { @strands[knot + columns].tension } else { 0.0 }
    @strands[knot].tension += @strands[knot].coupling * below
    pull = @strands[knot].direction * @strands[knot].tension
    points[knot] -= pull * @strands[knot].mobility
    points[knot - columns] += pull * @strands[knot - columns].mobility
  }
}

// Each tension starts as its thread's excess length.
fn Warp.measure(edit self, points: [Point]) {
  for knot in first_hanging..points.size {
    edit strand = @strands[knot]
    span = points[knot] - points[knot - columns]
    length = span.length_squared().sqrt() + 1e-12
    strand.direction = span * (1.0 / length)
    strand.tension = length - strand.length
  }
}

fn Warp.pass_down(edit self) {
  for knot in first_hanging..@strands.size {
    above = copy @strands[knot - columns]
    next = if knot + columns < @strands.size {
      copy @strands[knot + columns].direction
    } else {
      Point.zero()
    }

    edit strand = @strands[knot]
    shared = above.mobility * above.direction.dot(strand.direction)
    scale = 1.0 / (above.mobility + strand.mobility - shared * above.coupling)
    strand.coupling = strand.mobility * strand.direction.dot(next) * scale
    strand.tension = (strand.tension + shared * above.tension) * scale
  }
}
