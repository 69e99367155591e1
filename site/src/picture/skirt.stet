// Turns the cloth's coarse grid of knots into a smooth surface, with shade in its folds.
import ../physics/cloth { Cloth }
import ../physics/flare { is_allowed, reach_is_allowed }
import ../physics/weave { waist_row }
import ../rules/grid { columns }
import ../rules/reach { hold_within, is_within }
import ./surface { Spot, Surface }

const spots_per_column = 2

// Every spot is an average of knots, so only rounding could put one beyond its row's reach. Each is
// held within it all the same, which keeps the rule however the surface is smoothed.
pub fn surface_of(cloth: Cloth) -> Surface {
  claim result.columns == spots_per_column * columns
  claim result.spots.size == cloth.rows.size * result.columns
  claim every index, spot in result.spots {
    is_within(cloth.rows[index / result.columns].reach, spot.point.x, spot.point.z)
  }

  claim every spot in result.spots { is_allowed(cloth.fitted, spot.point) }

  spots =
    List.filled_by(cloth.pose.points.size, knot => spot_at(cloth, knot / columns, knot % columns))
  knots = Surface { columns, spots }
  fine = spots_per_column * columns
  var smooth = List<Spot>()
  for row in 0..cloth.rows.size {
    bunching = bunching_at(cloth, row)
    for column in 0..fine {
      var spot = between(knots, row, column)
      (spot.point.x, spot.point.z) = hold_within(cloth.rows[row].reach, spot.point.x, spot.point.z)
      proof reach_is_allowed(cloth, row, spot.point)
      spot.openness *= 1.0 - bunching * creases[column]
      smooth.push(spot)
    }
  }

  Surface { columns: fine, spots: smooth }
}

// A knot that's sunk below its neighbors gets less light.
fn spot_at(cloth: Cloth, row: Int, column: Int) -> Spot {
  pose = cloth.pose
  point = pose.at(row, column)
  beside = (pose.at(row, column - 3) + pose.at(row, column + 3)) * 0.5
  sunk = (beside - point).dot(pose.normal(row, column)) / (3.0 * cloth.rows[row].pitch)
  Spot { point, along: cloth.rows[row].drop, openness: (1.0 - 0.7 * sunk).clamp(0.55, 1.04) }
}

// A point on the quadratic B-spline through a row.
fn between(knots: Surface, row: Int, fine_column: Int) -> Spot {
  nearest = (fine_column + 1) / spots_per_column
  offset = F64(fine_column) / F64(spots_per_column) - F64(nearest)
  (before, after) = ((0.5 - offset).powi(2) / 2.0, (0.5 + offset).powi(2) / 2.0)
  sides = knots.at(row, nearest - 1) * before + knots.at(row, nearest + 1) * after
  sides + knots.at(row, nearest) * (1.0 - before - after)
}

// Gathers are finer than the grid, so they're drawn as creases of uneven depth.
const creases = List.filled_by(spots_per_column * columns, column => {
  0.5 + 0.5 * (F64(column) * 1.9 + 1.2 * (F64(column) * 0.37).sin()).sin()
})

// Creases are deepest where a row has much more cloth than the room that it's in.
fn bunching_at(cloth: Cloth, row: Int) -> F64 {
  if row <= waist_row { return 0.0 }
  var room = 0.0
  for column in 0..columns {
    room += (cloth.pose.at(row, column + 1) - cloth.pose.at(row, column)).length()
  }

  (0.9 - room / (F64(columns) * cloth.rows[row].pitch)).clamp(0.0, 0.4)
}
