// Where a skirt's knots are. Everything that's drawn or measured is read from a Pose.
import vectors { vec3 }
import ../rules/grid { columns, knot_at }
import ../rules/reach { Reach, hold_within, is_within }
import ./form { Point }
import ./weave { Row }

// No knot is ever further from the stand's axis than its pattern allows.
pub type Pose { pub readonly points: List<Point>, pub readonly reaches: List<Reach> }
  claim @points.size == @reaches.size
  claim every knot in 0..@points.size {
    is_within(@reaches[knot], @points[knot].x, @points[knot].z)
  }

pub spec fn Pose.is_held_by(self, rows: [Row]) -> Bool {
  @reaches.size == rows.size * columns
    and every knot, reach in @reaches { identical(reach, rows[knot / columns].reach) }
}

// The knots begin on the axis, until they're placed.
pub fn Pose.new(rows: [Row]) -> Pose {
  claim result.is_held_by(rows)

  reaches = List.filled_by(rows.size * columns, knot => rows[knot / columns].reach)
  Pose { points: List.filled(reaches.size, vec3(0.0, 0.0, 0.0)), reaches }
}

// Puts a knot as near to `wanted` as the pattern allows.
pub fn Pose.place(edit self, knot: Size, wanted: Point) {
  claim identical(@reaches, old @reaches)
  claim every other, was in old @points { other == knot or identical(@points[other], was) }
  claim identical(@points[knot].y, wanted.y)
  claim if is_within(@reaches[knot], wanted.x, wanted.z) { identical(@points[knot], wanted) }

  (x, z) = hold_within(@reaches[knot], wanted.x, wanted.z)
  @points[knot] = vec3(x, wanted.y, z)
}

pub fn Pose.hem_row(self) -> Int { @points.size / columns - 1 }

pub fn Pose.at(self, row: Int, column: Int) -> Point { @points[knot_at(row, column)] }

pub fn Pose.row(self, row: Int) -> [Point] { @points[row * columns..(row + 1) * columns] }

// The direction that the outside of the cloth faces at a knot.
pub fn Pose.normal(self, row: Int, column: Int) -> Point {
  round = @at(row, column + 1) - @at(row, column - 1)
  down = @at(min(row + 1, @hem_row()), column) - @at(max(row - 1, 0), column)
  facing = down.cross(round)
  facing / (facing.length_squared() + 1e-30).sqrt()
}
