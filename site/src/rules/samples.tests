import ./cut { Cut, Fabric, PanelCount, Trim }
import ./measurements { Measurements }
import ./tiers { Depth, Fullness, Shape, Tier, Tiers }

pub fn size_of(waist_cm: Int, hips_cm: Int, to_floor_cm: Int) -> Measurements {
  Measurements.of(waist_cm, hips_cm, to_floor_cm) else panic("that isn't a size")
}

pub fn tier(shape: Shape, depth_cm: Depth, fullness: Fullness = 100) -> Tier {
  Tier { shape, depth_cm, fullness }
}

pub fn cut_of(
  take list: List<Tier>,
  panels: PanelCount = 8,
  fabric: Fabric = :cotton,
  trim: Trim = :plain,
) -> Cut {
  Cut { tiers: Tiers.of(list) else panic("these tiers don't make a skirt"), panels, fabric, trim }
}

// Makes a skirt of any generated tiers, by the steps that the page offers.
pub data AnyCut { first: Tier, more: List<Tier>, panels: PanelCount, fabric: Fabric, trim: Trim }

pub fn AnyCut.cut(self) -> Cut {
  var cut = cut_of([@first], @panels, @fabric, @trim)
  for next in @more {
    cut.tiers.add_ruffle()
    cut.tiers.set(cut.tiers.list.size - 1, next)
  }

  cut
}
