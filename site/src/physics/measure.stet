// What a dancer would notice about a skirt at one moment.
import math { pi, tau }
import ../rules/grid { columns }
import ./cloth { Cloth }
import ./form { Point, floor_height }
import ./pose { Pose }
import ./weave { waist_row }

pub data Reading {
  width: F64,     // The mean diameter of the widest row, in meters.
  height: F64,    // The hem's mean height above the turntable, in meters.
  lift: F64,      // How far the hem is above hanging dead straight, as a share of the length.
  twist: F64,     // How far the hem is ahead of the waist, in radians.
  waviness: F64,  // How much longer the hem is than the circle that it goes round, as a share.
  speed: F64,     // The hem's mean speed, in meters a second.
}

pub fn read(cloth: Cloth) -> Reading {
  pose = cloth.pose
  last = pose.hem_row()
  hem = pose.row(last)
  above_waist = mean(hem, point => point.y)
  Reading {
    width: 2.0 * mean_radius(widest_row(pose)),
    height: above_waist - floor_height(cloth.form.size),
    lift: 1.0 + above_waist / cloth.rows[last].drop,
    twist: twist_of(pose),
    waviness: length_round(hem) / (tau * mean_radius(hem)) - 1.0,
    speed: mean(cloth.velocities[last * columns..], velocity => velocity.length()),
  }
}

fn mean(row: [Point], of: fn(Point) -> F64) -> F64 { math.sum_of(row, of) / F64(row.size) }

fn mean_radius(row: [Point]) -> F64 { mean(row, point => point.xz().length()) }

// That's the hem, unless a band holds the hem in.
pub fn widest_row(pose: Pose) -> [Point] {
  radii = List.filled_by(pose.hem_row() + 1, row => mean_radius(pose.row(row)))
  pose.row(radii.find_max_by(radius => radius) else panic("a skirt has rows"))
}

fn length_round(row: [Point]) -> F64 {
  var length = 0.0
  for column, point in row { length += (row[(column + 1) % row.size] - point).length() }
  length
}

// Adding up the turn from each row to the next counts a twist of more than half a turn correctly.
fn twist_of(pose: Pose) -> F64 {
  var twist = 0.0
  for row in waist_row..pose.hem_row() {
    var sine = 0.0, cosine = 0.0
    for column in 0..columns {
      (upper, lower) = (pose.at(row, column).xz(), pose.at(row + 1, column).xz())
      sine += lower.cross(upper)
      cosine += lower.dot(upper)
    }

    twist += sine.atan2(cosine)
  }

  twist
}
