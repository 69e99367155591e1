// Stops folds from passing through each other. Testing every fold against every other would be too
// slow, but it's nearly as good to keep each row's knots in order round the axis.
import math { tau }
import ../rules/grid { columns }
import ./form { Point, forward_at }

// Knots are pushed apart once the angle between them is less than this.
const crowded = 0.5 * tau / F64(columns)
const firmness = 0.08

pub fn spread_out(edit row: [Point]) {
  for parity in 0..2 {
    for column in parity..row.size by 2 {
      next = if column + 1 == row.size { 0 } else { column + 1 }
      (a, b) = (row[column].xz(), row[next].xz())
      (a_squared, b_squared) = (a.length_squared(), b.length_squared())
      overlap = crowded * a.dot(b) - b.cross(a)
      if overlap <= 0.0 { continue }

      // The inner knot turns further, so that the pair keeps its angular momentum.
      push = 2.0 * firmness * overlap / ((a_squared + b_squared) * (a_squared + b_squared))
      row[column] -= forward_at(row[column]) * (push * b_squared)
      row[next] += forward_at(row[next]) * (push * a_squared)
    }
  }
}
