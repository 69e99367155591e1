import ../physics/rig { spinning }
import ../physics/turntable { Turntable }
import ../rules/samples { AnyCut, fitted_of, tier }

test "a skirt that's fully open is drawn out to its pattern's limit, and no further" {
  surface = surface_of(spinning(fitted_of([tier(:half_circle, 60)]), 12.0).cloth)
  furthest = surface.spots.map(spot => spot.point.xz().length()).max() else 0.0
  expect 0.4 < furthest <= 0.407
}

// The claims would still hold of a surface that was drawn too narrow, or flattened against its
// limit.
test "any skirt is drawn through its knots, with only their corners rounded off" (
  sample: AnyCut,
  is_spinning: Bool,
) {
  set_time_limit(120s)
  cloth = Cloth(sample.fitted(), Turntable { speed: if is_spinning { 12.0 } else { 0.0 } })
  surface = surface_of(cloth)
  for row in 0..cloth.rows.size {
    for column in 0..columns {
      (knot, after) = (cloth.pose.at(row, column), cloth.pose.at(row, column + 1))
      corner = (cloth.pose.at(row, column - 1) + knot * 6.0 + after) / 8.0
      expect (surface.at(row, 2 * column).point - corner).length() < 1e-6
      expect (surface.at(row, 2 * column + 1).point - (knot + after) / 2.0).length() < 1e-6
    }
  }
}
