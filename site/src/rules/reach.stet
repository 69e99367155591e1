// How wide a pattern lets its skirt flare. Two things limit each level of the skirt: a ring of
// cloth opens no further than a circle, and the cloth between two rings spans no more than its
// length.
import ./cut { Fitted }
import ./pattern { Pattern, draft, rings_follow_on }

// The length of cloth round the skirt, `down` from the top of a ring. At a seam, that's the shorter
// of its edges.
pub spec fn girth_at(pattern: Pattern, ring: Int, down: Int) -> Int {
  require 1 <= ring < pattern.rings.size and 0 <= down <= pattern.rings[ring].depth

  (rings, count) = (pattern.rings, pattern.count)
  own = rings[ring].width_at(count, down)
  if down == 0 { return min(rings[ring - 1].bottom(count), own) * count }
  is_on_next = down == rings[ring].depth and ring + 1 < rings.size
  if is_on_next { min(own, rings[ring + 1].top) * count } else { own * count }
}

// The girth at each millimeter from the waist seam down to the hem.
pub fn girths_of(pattern: Pattern) -> List<Int> {
  claim never panics
  claim result.size == pattern.start_of(pattern.rings.size) + 1
  claim every girth in result { 0 < girth < 20_000_000 }
  claim every ring in 1..pattern.rings.size {
    every down in 0..=pattern.rings[ring].depth {
      result[pattern.start_of(ring) + down] == girth_at(pattern, ring, down)
    }
  }

  count = pattern.count
  var girths = List<Int>()
  for ring in 1..pattern.rings.size {
    invariant girths.size == pattern.start_of(ring)
    invariant every done in 1..ring { has_ring(girths, pattern, done) }

    panel = pattern.rings[ring]
    spec above = girths
    girths.push(min(pattern.rings[ring - 1].bottom(count), panel.top) * count)
    for down in 1..panel.depth {
      invariant girths.size == above.size + down and girths[..above.size] == above
      invariant every done in 0..down { girths[above.size + done] == girth_at(pattern, ring, done) }

      girths.push(panel.width_at(count, down) * count)
    }
  }

  girths.push(pattern.hem_mm())
  prove every ring in 1..pattern.rings.size { has_ring(girths, pattern, ring) }

  // A ring's last level is the next one's first, or else the hem.
  prove every ring in 1..pattern.rings.size {
    depth = pattern.rings[ring].depth
    girths[pattern.start_of(ring) + depth] == girth_at(pattern, ring, depth)
  } by {
    rings_follow_on(pattern, ring)
    if ring + 1 < pattern.rings.size {
      prove girths[pattern.start_of(ring + 1)] == girth_at(pattern, ring + 1, 0)
    }
  }

  girths
}

// Whether `girths` has every level of a ring but its last.
spec fn has_ring(girths: [Int], pattern: Pattern, ring: Int) -> Bool {
  require 1 <= ring < pattern.rings.size

  (start, depth) = (pattern.start_of(ring), pattern.rings[ring].depth)
  start + depth <= girths.size
    and every down in 0..depth { girths[start + down] == girth_at(pattern, ring, down) }
}

// 710 / 113 is a hair over two pi, so this never errs on the wide side.
fn radius_of(girth: Int) -> Int { (girth * 113).floor_div(710) }

// How far from the stand's axis each of those levels can get, in millimeters.
pub fn reaches_of(girths: [Int]) -> List<Int> {
  claim result.size == girths.size
  claim if girths.all(girth => girth >= 0) { result.all(reach => reach >= 0) }
  claim every level in 0..girths.size { result[level] * 710 <= girths[level] * 113 }
  claim every level in 0..girths.size { result[level] <= result[0] + level }
  claim every level in 1..girths.size { (result[level] - result[level - 1]).abs() <= 1 }

  // Nothing else holds a level in: it's at its own circle, or at full stretch from a neighbor.
  claim every level in 0..girths.size { is_taut(girths, result, level) }

  var reaches = girths.map(radius_of)
  for level in 1..girths.size {
    invariant every done in 1..level { reaches[done] <= reaches[done - 1] + 1 }
    invariant every at in 0..girths.size {
      reaches[at] == radius_of(girths[at])
        or (0 < at < level and reaches[at] == reaches[at - 1] + 1 <= radius_of(girths[at]))
    }

    reaches[level] = min(reaches[level], reaches[level - 1] + 1)
  }

  for level in reverse 1..girths.size {
    invariant every at in 1..girths.size { reaches[at] <= reaches[at - 1] + 1 }
    invariant every done in level + 1..girths.size { reaches[done - 1] <= reaches[done] + 1 }
    invariant every at in 0..girths.size {
      reaches[at] <= radius_of(girths[at]) and is_taut(girths, reaches, at)
    }

    reaches[level - 1] = min(reaches[level - 1], reaches[level] + 1)
  }

  reaches
}

spec fn is_taut(girths: [Int], reaches: [Int], level: Int) -> Bool {
  require 0 <= level < girths.size and reaches.size == girths.size

  is_round = (reaches[level] + 1) * 710 > girths[level] * 113
  is_held_above = level > 0 and reaches[level] == reaches[level - 1] + 1
  is_held_below = level + 1 < reaches.size and reaches[level] == reaches[level + 1] + 1
  is_round or is_held_above or is_held_below
}

// The width of the skirt when it's as open as it can be.
pub fn widest_mm(pattern: Pattern) -> Int {
  spec reaches = reaches_of(girths_of(pattern))
  claim every reach in reaches { 2 * reach <= result }
  claim any reach in reaches { 2 * reach == result }

  2 * (reaches_of(girths_of(pattern)).max() else panic("a pattern has a waist"))
}

// Whatever the rules above say, a skirt can't be wider than the circle that its longest ring of
// cloth makes, or than its waistband with its whole length held straight out on both sides.
pub proof fn widest_is_possible(fitted: Fitted) {
  spec widest = widest_mm(draft(fitted))
  claim any girth in girths_of(draft(fitted)) { widest * 3_141_592 <= girth * 1_000_000 }
  claim widest >= 0
  claim (widest - 2 * fitted.cut.tiers.length_cm() * 10) * 3_141_592
    <= draft(fitted).waistband_length() * 1_000_000

  // The waist seam is no longer than the waistband, and each level reaches at most 1 mm further.
  girths = girths_of(draft(fitted))
  prove girths[draft(fitted).start_of(1)]
    == girth_at(draft(fitted), 1, 0)
    <= draft(fitted).waistband_length()
}

// Half of the figure that the page shows as "Pattern allows", in meters.
pub spec fn allowed_radius(pattern: Pattern) -> F64 { F64(widest_mm(pattern) / 2) / 1000.0 }

// A distance from the axis, in meters. It can't be NaN either.
pub type Reach = F64 where it >= 0.0

// Draws a point toward the axis until it's within `reach`, whatever a simulation has made of it.
pub fn hold_within(reach: Reach, x: F64, z: F64) -> (F64, F64) {
  claim is_within(reach, result.0, result.1)
  claim if is_within(reach, x, z) { identical(result, (x, z)) }

  if is_within(reach, x, z) { return (x, z) }

  // This falls short by far more than rounding can add, so only a point that isn't finite misses.
  scale = 0.999999999 * reach / (x * x + z * z).sqrt()
  if is_within(reach, x * scale, z * scale) { (x * scale, z * scale) } else { (0.0, 0.0) }
}

pub fn is_within(reach: F64, x: F64, z: F64) -> Bool { x * x + z * z <= reach * reach }
