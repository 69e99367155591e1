// Drafts the flat pattern pieces for a cut. Lengths here are whole millimeters.
import ./cut { Cut, PanelCount }
import ./tiers { Shape, Tier }

pub const waist_mm = 672
pub const waistband_mm = 30

// The cloth has to be this far round by the time that it reaches the form's hips.
const hips_mm = 1008
const hip_drop_mm = 168

// A flat piece of cloth, which is the same on the left and the right. `top` is its top edge's
// length.
pub data Panel { shape: Shape, top: Int, depth: Int } where top > 0 and 0 < depth <= 950

// Each ring is `count` copies of one panel. The first ring is the waistband, and the tiers follow.
pub data Pattern { count: PanelCount, rings: List<Panel> }

// How much wider than its top a panel is, `down` from there. This rounds up, as the need to clear
// the form does, or a circle would be gathered by a millimeter for no reason.
fn spread(shape: Shape, depth: Int, count: PanelCount, down: Int) -> Int {
  require 0 <= down <= depth and 0 < depth <= 950
  claim result >= 0

  (down * shape.sweep / 1000 + down * down * down * shape.kick / (depth * depth)).ceil_div(count)
}

// The width is measured along the panel's curve.
pub fn Panel.width_at(self, count: PanelCount, down: Int) -> Int {
  require 0 <= down <= @depth

  @top + spread(@shape, @depth, count, down)
}

pub fn Panel.bottom(self, count: PanelCount) -> Int { @width_at(count, @depth) }

// The least girth that goes round the form, `down` from the waist.
pub fn girth_needed(down: Int) -> Int {
  waist_mm + (hips_mm - waist_mm) * min(down, hip_drop_mm) / hip_drop_mm
}

// The top edge that a tier asks for, under an edge of the given length.
pub fn top_wanted(tier: Tier, edge_above: Int) -> Int { edge_above * tier.fullness / 100 }

// Drafts a tier that begins `start` below the waist. It's cut wider than it asks to be if it
// wouldn't go round the form otherwise.
fn draft_panel(tier: Tier, count: PanelCount, edge_above: Int, start: Int) -> Panel {
  claim result.shape == tier.shape and result.depth == tier.depth_cm * 10
  claim result.top >= top_wanted(tier, edge_above)
  claim every down in 0..=result.depth {
    result.width_at(count, down) * count >= girth_needed(start + down)
  }

  depth = tier.depth_cm * 10
  var top = max(top_wanted(tier, edge_above), 1)
  for down in 0..=depth {
    needed = girth_needed(start + down).ceil_div(count)
    top = max(top, needed - spread(tier.shape, depth, count, down))
  }

  Panel { shape: tier.shape, top, depth }
}

pub fn draft(cut: Cut) -> Pattern {
  claim result.count == cut.panels and result.rings.size == cut.tiers.list.size + 1

  count = cut.panels
  var above = Panel { shape: :rectangle, top: waist_mm / count, depth: waistband_mm }
  var rings: List<Panel> = [above], start = 0
  for tier in cut.tiers.list {
    above = draft_panel(tier, count, above.bottom(count), start)
    rings.push(above)
    start += above.depth
  }

  Pattern { count, rings }
}

// The rings below the waistband.
pub fn Pattern.tiers(self) -> [Panel] { @rings[1..] }

pub fn Pattern.hem_mm(self) -> Int { @rings[@rings.size - 1].bottom(@count) * @count }

// The area of the tiers, with nothing for seam allowances or offcuts.
pub fn Pattern.square_meters(self) -> F64 {
  var square_mm = 0
  for panel in @tiers() {
    for down in 1..=panel.depth { square_mm += panel.width_at(@count, down) * @count }
  }

  F64(square_mm) / 1e6
}

pub fn grams(cut: Cut) -> F64 {
  pattern = draft(cut)
  hem_meters = F64(pattern.hem_mm()) / 1000.0
  pattern.square_meters() * F64(cut.fabric.grams) + hem_meters * F64(cut.trim.grams)
}
