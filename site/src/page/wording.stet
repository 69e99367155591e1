// Puts a pattern's numbers into words.
import ../rules/cut { Fitted }
import ../rules/pattern { Panel, Pattern, draft, top_wanted }

pub fn centimeters(mm: Int) -> Text { "{(mm + 5) / 10} cm" }

fn exact_centimeters(mm: Size) -> Text { "{mm / 10}.{mm % 10} cm" }

pub fn measured(meters: F64) -> Text { centimeters((meters * 1000.0).to_int_clamped(0, 99_999)) }

pub fn length(mm: Int) -> Text {
  if mm < 3000 { centimeters(mm) } else { "{(F64(mm) / 1000.0).to_fixed(1)} m" }
}

// Says what to cut for one tier. Any rounding of a top or a bottom would add up round the skirt.
pub fn instruction(panel: Panel, pattern: Pattern) -> Text {
  (top, bottom) = (exact_centimeters(panel.top), exact_centimeters(panel.bottom(pattern.count)))
  "Cut {pattern.count}: {centimeters(panel.depth)} long, {top} along the top, {bottom} along the bottom"
}

// Says what happens in the seam at the top of a tier.
pub fn seam_above(fitted: Fitted, tier: Size) -> Text {
  pattern = draft(fitted)
  (upper, lower) = (pattern.rings[tier].bottom(pattern.count), pattern.rings[tier + 1].top)
  (above, own) = (length(upper * pattern.count), length(lower * pattern.count))
  seam = if lower > upper {
    "Its {own} top is gathered onto the {above} above."
  } else if lower < upper {
    "The {above} above is gathered onto its {own} top."
  } else {
    "Its {own} top is sewn on flat."
  }

  was_widened = lower > top_wanted(fitted.cut.tiers.list[tier], upper)
  if was_widened { "{seam} Any less wouldn't go round the form." } else { seam }
}
