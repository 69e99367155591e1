// The air is why a fabric's weight matters. Without it, chiffon would fly just as denim does.
import math { tau }
import ../rules/grid { columns, knot_at }
import ./form { Point, forward_at }
import ./pose { Pose }
import ./weave { Row, waist_row }

// The pressure on cloth that meets the air face on and edge on, in pascals at a meter a second.
const face_drag = 0.7
const edge_drag = 0.045

// The skirt stirs the air, which goes round at this share of its speed.
const swirl = 0.65

// Slow air still drags as if it moved this fast, so that a skirt comes to rest.
const least_wind = 0.5

pub fn drag(edit velocities: [Point], pose: Pose, rows: [Row], seconds: F64) {
  for row in waist_row + 1..rows.size {
    air_spin = swirl * spin_of(pose.row(row), velocities[row * columns..(row + 1) * columns])
    exposure = seconds * share_exposed(pose.row(row), rows[row]) * rows[row].area / rows[row].mass
    for column, point in pose.row(row) {
      edit velocity = velocities[knot_at(row, column)]
      wind = forward_at(point) * air_spin - velocity
      normal = pose.normal(row, column)
      head_on = wind.dot(normal)
      velocity += normal * (head_on * share_lost(face_drag * exposure, head_on.abs()))
      velocity += wind * share_lost(edge_drag * exposure, wind.length_squared().sqrt())
    }
  }
}

// Folds shelter each other, so the air meets only as much of a row as would go once round it.
fn share_exposed(points: [Point], row: Row) -> F64 {
  radius = math.sum_of(points, point => point.xz().length_squared().sqrt()) / F64(columns)
  min(tau * radius / (F64(columns) * row.pitch), 1.0)
}

// This stays under 1, so that drag can stop light cloth but never throw it back.
fn share_lost(rate: F64, speed: F64) -> F64 {
  loss = rate * (speed + least_wind)
  loss / (1.0 + loss)
}

// How fast a row goes round the axis, in radians a second.
fn spin_of(points: [Point], velocities: [Point]) -> F64 {
  var momentum = 0.0, inertia = 1e-9
  for column, point in points {
    momentum += velocities[column].xz().cross(point.xz())
    inertia += point.xz().length_squared()
  }

  momentum / inertia
}
