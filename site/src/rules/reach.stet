// How wide a pattern lets its skirt flare. Two things limit each level of the skirt: a ring of
// cloth opens no further than a circle, and the cloth between two rings spans no more than its
// length.
import ./pattern { Pattern }

// The length of cloth round the skirt at each millimeter from the waist seam down to the hem. At a
// seam, that's the shorter of its edges.
pub fn girths_of(pattern: Pattern) -> List<Int> {
  count = pattern.count
  var girths: List<Int> = [pattern.rings[0].bottom(count) * count]
  for panel in pattern.tiers() {
    seam = girths.size - 1
    girths[seam] = min(girths[seam], panel.top * count)
    for down in 1..=panel.depth { girths.push(panel.width_at(count, down) * count) }
  }

  girths
}

// 710 / 113 is a hair over two pi, so this never errs on the wide side.
fn radius_of(girth: Int) -> Int { (girth * 113).floor_div(710) }

// How far from the stand's axis each of those levels can get, in millimeters.
pub fn reaches_of(girths: [Int]) -> List<Int> {
  claim result.size == girths.size
  claim every level in 0..girths.size { result[level] * 710 <= girths[level] * 113 }
  claim every level in 1..girths.size { (result[level] - result[level - 1]).abs() <= 1 }

  // Nothing else holds a level in: it's at its own circle, or at full stretch from a neighbor.
  claim every level in 0..girths.size { is_taut(girths, result, level) }

  var reaches = girths.map(radius_of)
  for level in 1..girths.size {
    invariant every done in 1..level { reaches[done] <= reaches[done - 1] + 1 }
    invariant every at in 0..girths.size {
      reaches[at] == radius_of(girths[at])
        or (0 < at < level and reaches[at] == reaches[at - 1] + 1 <= radius_of(girths[at]))
    }

    reaches[level] = min(reaches[level], reaches[level - 1] + 1)
  }

  for level in reverse 1..girths.size {
    invariant every at in 1..girths.size { reaches[at] <= reaches[at - 1] + 1 }
    invariant every done in level + 1..girths.size { reaches[done - 1] <= reaches[done] + 1 }
    invariant every at in 0..girths.size {
      reaches[at] <= radius_of(girths[at]) and is_taut(girths, reaches, at)
    }

    reaches[level - 1] = min(reaches[level - 1], reaches[level] + 1)
  }

  reaches
}

spec fn is_taut(girths: [Int], reaches: [Int], level: Int) -> Bool {
  require 0 <= level < girths.size and reaches.size == girths.size

  is_round = (reaches[level] + 1) * 710 > girths[level] * 113
  is_held_above = level > 0 and reaches[level] == reaches[level - 1] + 1
  is_held_below = level + 1 < reaches.size and reaches[level] == reaches[level + 1] + 1
  is_round or is_held_above or is_held_below
}

// The width of the skirt when it's as open as it can be.
pub fn widest_mm(pattern: Pattern) -> Int {
  2 * (reaches_of(girths_of(pattern)).max() else panic("a pattern has a waist"))
}

// Draws a point toward the axis until it's within `reach`, whatever a simulation has made of it.
pub fn hold_within(reach: F64, x: F64, z: F64) -> (F64, F64) {
  claim if reach >= 0.0 { is_within(reach, result.0, result.1) }
  claim if is_within(reach, x, z) { identical(result, (x, z)) }

  if is_within(reach, x, z) { return (x, z) }

  // This falls short by far more than rounding can add, so only a point that isn't finite misses.
  scale = 0.999999999 * reach / (x * x + z * z).sqrt()
  if is_within(reach, x * scale, z * scale) { (x * scale, z * scale) } else { (0.0, 0.0) }
}

pub fn is_within(reach: F64, x: F64, z: F64) -> Bool { x * x + z * z <= reach * reach }
