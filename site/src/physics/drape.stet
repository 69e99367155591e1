// A first guess at how a skirt hangs: a bell, with the spare cloth in slightly uneven folds.
import math { tau }
import vectors { vec3 }
import ../rules/grid { columns }
import ./form { Point }
import ./links { widest_fold }
import ./weave { Row, waist_row }

pub const gravity = 9.81

const folds = 11.0

// The bell opens as a pendulum would, on a stand that turns at `speed`.
pub fn drape(rows: [Row], speed: F64) -> List<Point> {
  droop = min(gravity / (0.7 * rows[rows.size - 1].drop * speed * speed + 1e-9), 1.0)
  opening = (1.0 - droop * droop).sqrt()

  var points = List<Point>(), radius = rows[0].reach, height = -rows[0].drop
  for index, row in rows {
    step = row.drop - rows[max(index - 1, 0)].drop
    over_hips = if row.drop < 0.2 { 0.42 } else { 0.12 }
    outward = if index <= waist_row {
      0.0
    } else {
      min(max(opening, over_hips), (row.reach - radius) / step)
    }

    downward = max(1.0 - outward * outward, 0.0).sqrt()
    radius += outward * step
    height -= downward * step

    depth = if index <= waist_row { 0.0 } else { fold_depth(row, radius) }
    for column in 0..columns {
      around = tau * F64(column) / F64(columns)
      fold = depth * (folds * around + (2.0 * around).sin() + 0.8 * (3.0 * around).cos()).sin()
      out = radius + fold * downward
      points.push(vec3(out * around.sin(), height + fold * outward, out * around.cos()))
    }
  }

  points
}

fn fold_depth(row: Row, radius: F64) -> F64 {
  unfolded = min(row.pitch, widest_fold) * F64(columns) / tau
  min(1.3 * max(unfolded * unfolded - radius * radius, 0.0).sqrt() / folds, 0.3 * row.drop)
}
