// A cut is everything about a skirt that decides how it moves.
import ./measurements { Measurements }
import ./tiers { Tiers, is_taken_up }

// `grams` is the weight of a square meter. `body` is how hard the cloth resists folding, from 0
// to 1.
pub table Fabric | label: Str | grams: Int | body: F64 {
  chiffon        | "Chiffon"  | 40         | 0.05
  satin          | "Satin"    | 90         | 0.15
  taffeta        | "Taffeta"  | 110        | 0.7
  cotton         | "Cotton"   | 140        | 0.3
  velvet         | "Velvet"   | 300        | 0.25
  denim          | "Denim"    | 420        | 1.0
}

// `grams` is the weight of a meter, and `body` is what the trim adds to the fabric's at the hem.
pub table Trim | label: Str  | grams: Int | body: F64 | effect: Str {
  plain        | "Plain"     | 0          | 0.0       | "A narrow rolled hem leaves the fabric to itself."
  ribbon       | "Ribbon"    | 6          | 0.5       | "Ribbon rounds the folds a little."
  lace         | "Lace"      | 12         | 0.1       | "Lace adds a little weight, and stays soft."
  horsehair    | "Horsehair" | 15         | 8.0       | "Stiff horsehair braid holds the hem in a few broad waves."
  coins        | "Coins"     | 90         | 0.0       | "Coins throw the hem outward, and carry it on after a stop."
}

// Every tier has the same number of panels, so that each edge meets just one other.
pub const panel_counts: List<PanelCount> = [4, 6, 8, 12, 16]
pub type PanelCount = Int where it is 4 | 6 | 8 | 12 | 16

pub data Cut { tiers: Tiers, panels: PanelCount, fabric: Fabric, trim: Trim }

// A cut as it's sewn for one dancer.
pub data Fitted { cut: Cut, size: Measurements }
  where cut.tiers.length_cm() <= size.longest_skirt_cm()

pub fn Cut.fitted_to(self, size: Measurements) -> Fitted {
  claim never panics
  claim result.size == size and result.cut == Cut { ..self, tiers: result.cut.tiers }
  claim is_taken_up(result.cut.tiers.list, @tiers.list, size.to_floor_cm - 13)

  Fitted { cut: Cut { ..self, tiers: @tiers.taken_up(size.longest_skirt_cm()) }, size }
}
