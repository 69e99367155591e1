// Drafts the flat pattern pieces for a cut, at a dancer's size. Lengths here are whole millimeters.
import ./cut { Fitted, PanelCount }
import ./measurements { Measurements, max_length_cm, standard_size }
import ./tiers { Shape, Tier, max_tiers }

pub const waistband_mm = 30

// The cloth has to go round the hips with this much to spare.
const ease_percent = 5
const standard_hip_drop_mm = 168

// A flat piece of cloth, which is the same on the left and the right. `top` is its top edge's
// length, whose limit keeps the arithmetic in range, and is more than any cut needs.
pub data Panel { shape: Shape, top: Int, depth: Int }
  where 0 < top <= 1_000_000 and 0 < depth <= max_length_cm * 10

// Each ring is `count` copies of one panel. The first ring is the waistband, and the tiers follow.
pub data Pattern { count: PanelCount, rings: List<Panel> } where 2 <= rings.size <= max_tiers + 1

// How much wider than its top a panel is, `down` from there. This rounds up, as the need to clear
// the form does, or a circle would be gathered by a millimeter for no reason.
fn spread(shape: Shape, depth: Int, count: PanelCount, down: Int) -> Int {
  require 0 <= down <= depth and 0 < depth <= max_length_cm * 10
  claim 0 <= result <= 4000

  (down * shape.sweep / 1000 + down * down * down * shape.kick / (depth * depth)).ceil_div(count)
}

// The width is measured along the panel's curve.
pub fn Panel.width_at(self, count: PanelCount, down: Int) -> Int {
  require 0 <= down <= @depth

  @top + spread(@shape, @depth, count, down)
}

pub fn Panel.bottom(self, count: PanelCount) -> Int { @width_at(count, @depth) }

// The width of each panel of the waistband.
fn band_width(size: Measurements, count: PanelCount) -> Int { (size.waist_cm * 10).ceil_div(count) }

// The least girth that goes round the form, `down` from the waist.
pub fn girth_needed(size: Measurements, count: PanelCount, down: Int) -> Int {
  require down >= 0
  claim size.waist_cm * 10 <= result <= 1680
  claim if down >= 168 * size.to_floor_cm / 108 { 0 <= 100 * result - 1050 * size.hips_cm < 100 }

  waist_mm = band_width(size, count) * count
  hips_mm = (size.hips_cm * 10 * (100 + ease_percent)).ceil_div(100)
  hip_drop_mm = standard_hip_drop_mm * size.to_floor_cm / standard_size.to_floor_cm
  waist_mm + (hips_mm - waist_mm) * min(down, hip_drop_mm) / hip_drop_mm
}

// The top edge that a tier asks for, under an edge of the given length.
pub fn top_wanted(tier: Tier, edge_above: Int) -> Int { edge_above * tier.fullness / 100 }

spec fn clears_form(panel: Panel, size: Measurements, count: PanelCount, start: Int) -> Bool {
  every down in 0..=panel.depth {
    panel.width_at(count, down) * count >= girth_needed(size, count, start + down)
  }
}

// Whether panels that were a millimeter narrower would be too tight somewhere.
spec fn only_just_clears(panel: Panel, size: Measurements, count: PanelCount, start: Int) -> Bool {
  any down in 0..=panel.depth {
    (panel.width_at(count, down) - 1) * count < girth_needed(size, count, start + down)
  }
}

// A panel has the shape, length and gather that its tier asks for. If that wouldn't go round the
// form, `start` below the waist, it's cut just wide enough to.
spec fn is_cut_as(
  panel: Panel,
  tier: Tier,
  size: Measurements,
  count: PanelCount,
  edge_above: Int,
  start: Int,
) -> Bool {
  wanted = edge_above * tier.fullness / 100
  is_gathered =
    panel.top == wanted or (panel.top > wanted and only_just_clears(panel, size, count, start))
  is_shaped = panel.shape == tier.shape and panel.depth == tier.depth_cm * 10
  is_shaped and is_gathered and clears_form(panel, size, count, start)
}

fn draft_panel(
  tier: Tier,
  size: Measurements,
  count: PanelCount,
  edge_above: Int,
  start: Size,
) -> Panel {
  require 0 < edge_above <= 300_000
  claim never panics
  claim is_cut_as(result, tier, size, count, edge_above, start)

  depth = tier.depth_cm * 10
  var top = max(top_wanted(tier, edge_above), 1)
  for down in 0..=depth {
    invariant 0 < top <= 1_000_000
    invariant top == top_wanted(tier, edge_above)
      or (top > top_wanted(tier, edge_above) and any done in 0..=depth {
        (top + spread(tier.shape, depth, count, done) - 1) * count
          < girth_needed(size, count, start + done)
      })

    invariant every done in 0..down {
      (top + spread(tier.shape, depth, count, done)) * count
        >= girth_needed(size, count, start + done)
    }

    needed = girth_needed(size, count, start + down).ceil_div(count)
    top = max(top, needed - spread(tier.shape, depth, count, down))
  }

  Panel { shape: tier.shape, top, depth }
}

pub fn draft(fitted: Fitted) -> Pattern {
  claim never panics
  claim result.count == fitted.cut.panels and result.rings.size == fitted.cut.tiers.list.size + 1
  claim result.rings[0].shape == :rectangle and result.rings[0].depth == waistband_mm
  claim 0 <= result.waistband_length() - fitted.size.waist_cm * 10 < result.count
  claim result.start_of(result.rings.size) == fitted.cut.tiers.length_cm() * 10
  claim every index, tier in fitted.cut.tiers.list {
    (edge_above, start) = (result.rings[index].bottom(result.count), result.start_of(index + 1))
    is_cut_as(result.rings[index + 1], tier, fitted.size, result.count, edge_above, start)
  }

  Fitted { cut, size } = fitted
  count = cut.panels
  var above = Panel { shape: :rectangle, top: band_width(size, count), depth: waistband_mm }
  var rings: List<Panel> = [above], start = 0
  for index, tier in cut.tiers.list {
    invariant rings.size == index + 1 and above == rings[index]

    // These bounds, one for each ring, only show the prover that no panel outgrows its type. A
    // waistband's panel is at most 325 mm. A panel spreads by at most 4000 mm, and the next one's
    // top is at most 2.5 times that bottom, so each bound is 2.5 * (the last + 4000) or more.
    invariant above.top <= [400, 12_000, 40_000, 200_000, 600_000][index]
    invariant start == rings[1..].sum(panel => panel.depth)
    invariant start == cut.tiers.list[..index].sum(done => Int(done.depth_cm)) * 10
    invariant every done in 0..index {
      is_cut_as(
        rings[done + 1],
        cut.tiers.list[done],
        size,
        count,
        rings[done].bottom(count),
        rings[1..done + 1].sum(panel => panel.depth),
      )
    }

    above = draft_panel(tier, size, count, above.bottom(count), start)
    rings.push(above)
    start += above.depth
  }

  Pattern { count, rings }
}

pub spec fn Pattern.waistband_length(self) -> Int { @rings[0].bottom(@count) * @count }

// The rings below the waistband.
pub fn Pattern.tiers(self) -> [Panel] { @rings[1..] }

// How far below the waist seam a ring begins. The ring after the last begins at the hem.
pub spec fn Pattern.start_of(self, ring: Int) -> Int {
  require 1 <= ring <= @rings.size
  claim result >= 0

  @rings[1..ring].sum(panel => panel.depth)
}

pub proof fn rings_follow_on(pattern: Pattern, ring: Int) {
  require 1 <= ring < pattern.rings.size
  claim pattern.start_of(ring + 1) == pattern.start_of(ring) + pattern.rings[ring].depth
  claim pattern.start_of(ring + 1) <= pattern.start_of(pattern.rings.size)
}

pub fn Pattern.hem_mm(self) -> Int { @rings[@rings.size - 1].bottom(@count) * @count }

// The area of the tiers, with nothing for seam allowances or offcuts.
pub fn Pattern.square_meters(self) -> F64 {
  var square_mm = 0
  for panel in @tiers() {
    for down in 1..=panel.depth { square_mm += panel.width_at(@count, down) * @count }
  }

  F64(square_mm) / 1e6
}

pub fn grams(fitted: Fitted) -> F64 {
  (pattern, cut) = (draft(fitted), fitted.cut)
  hem_meters = F64(pattern.hem_mm()) / 1000.0
  pattern.square_meters() * F64(cut.fabric.grams) + hem_meters * F64(cut.trim.grams)
}
