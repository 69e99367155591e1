// Every skirt fits its dancer. The figures here are written out, so that a slip in a constant or a
// helper of the drafting can't change what's claimed.
import ./cut { Cut }
import ./measurements { Measurements }
import ./pattern { draft }

pub proof fn every_skirt_fits(cut: Cut, size: Measurements) {
  spec pattern = draft(cut.fitted_to(size))
  spec waist_mm = size.waist_cm * 10
  claim waist_mm <= pattern.waistband_length() < waist_mm + 16

  // It's as long as she chose, or else it ends 13 cm above the floor.
  claim pattern.start_of(pattern.rings.size)
    == min(cut.tiers.length_cm(), size.to_floor_cm - 13) * 10

  // No level is tighter than her waist, and from her hips down, each goes round them with 5% over.
  claim every ring in 1..pattern.rings.size {
    every down in 0..=pattern.rings[ring].depth {
      girth_mm = pattern.rings[ring].width_at(pattern.count, down) * pattern.count
      is_at_hips = pattern.start_of(ring) + down >= 168 * size.to_floor_cm / 108
      girth_mm >= waist_mm and if is_at_hips { girth_mm * 100 >= size.hips_cm * 10 * 105 }
    }
  }
}
