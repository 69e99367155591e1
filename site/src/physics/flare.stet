// The rule on flare from end to end: from the cut that the dancer chose to the knots of its cloth,
// in any motion.
import ../rules/cut { Fitted }
import ../rules/grid { columns }
import ../rules/pattern { draft }
import ../rules/reach {
  Reach, allowed_radius, girth_at, girths_of, is_within, reaches_of, widest_is_possible,
}
import ./cloth { Cloth }
import ./form { Point }
import ./weave { level_of }

// Whether a point is within the "Pattern allows" figure of a cut. This doesn't use `is_within`, so
// that a slip in the check that the code makes can't change what's claimed.
pub spec fn is_allowed(fitted: Fitted, point: Point) -> Bool {
  radius = allowed_radius(draft(fitted))
  point.x * point.x + point.z * point.z <= radius * radius
}

pub proof fn never_wider_than_pattern_allows(cloth: Cloth) {
  claim every point in cloth.pose.points { is_allowed(cloth.fitted, point) }

  prove every knot, point in cloth.pose.points { is_allowed(cloth.fitted, point) } by {
    reach_is_allowed(cloth, knot / columns, point)
  }
}

pub proof fn reach_is_allowed(cloth: Cloth, row: Size, point: Point) {
  require row < cloth.rows.size and is_within(cloth.rows[row].reach, point.x, point.z)
  claim is_allowed(cloth.fitted, point)

  widest_is_possible(cloth.fitted)
  stays_within(cloth.rows[row].reach, allowed_radius(draft(cloth.fitted)), point.x, point.z)
}

proof fn stays_within(near: Reach, far: F64, x: F64, z: F64) {
  require near <= far <= 2.0 and is_within(near, x, z)
  claim is_within(far, x, z)
}

// Each knot of a tier is inside a circle that the cloth at its own level is long enough to make.
pub proof fn never_outside_own_ring(cloth: Cloth, ring: Size, down: Size, column: Size) {
  spec pattern = draft(cloth.fitted)

  require 1 <= ring < pattern.rings.size and down <= cloth.grid.gaps_down(ring) and column < columns

  spec point = cloth.pose.points[(cloth.grid.seam_rows[ring] + down) * columns + column]
  claim any radius_mm: Int {
    radius_mm * 710
        <= girth_at(pattern, ring, pattern.rings[ring].depth * down / cloth.grid.gaps_down(ring))
          * 113
      and radius_mm >= 0
      and is_within(F64(radius_mm) / 1000.0, point.x, point.z)
  }

  row = cloth.grid.seam_rows[ring] + down
  level = level_of(pattern, cloth.grid, ring, down)
  if reaches_of(girths_of(pattern)) returns reaches {
    prove identical(cloth.rows[row].reach, F64(reaches[level]) / 1000.0)
    prove is_within(cloth.rows[row].reach, point.x, point.z)
    prove girths_of(pattern)[level]
      == girth_at(pattern, ring, pattern.rings[ring].depth * down / cloth.grid.gaps_down(ring))
    prove reaches[level] >= 0 and is_within(F64(reaches[level]) / 1000.0, point.x, point.z)
  }
}
