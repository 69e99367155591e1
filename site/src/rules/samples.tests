// The sizes and skirts that tests share.
import random
import ./cut { Cut, Fabric, Fitted, PanelCount, Trim, panel_counts }
import ./measurements { Longest, Measurements, max_length_cm, standard_size }
import ./presets { Preset }
import ./tiers { Depth, Fullness, Shape, Tier, Tiers }

pub fn size_of(waist_cm: Int, hips_cm: Int, to_floor_cm: Int) -> Measurements {
  Measurements.of(waist_cm, hips_cm, to_floor_cm) else panic("that isn't a size")
}

// The corners of the range of sizes, from the smallest to the largest.
pub fn extreme_sizes() -> List<Measurements> {
  [(50, 50), (50, 95), (130, 130), (115, 160), (130, 160)].flat_map(((waist_cm, hips_cm)) => {
    [size_of(waist_cm, hips_cm, 70), size_of(waist_cm, hips_cm, 125)]
  })
}

pub fn tier(shape: Shape, depth_cm: Depth, fullness: Fullness = 100) -> Tier {
  Tier { shape, depth_cm, fullness }
}

pub fn fitted_of(
  take list: List<Tier>,
  panels: PanelCount = 8,
  fabric: Fabric = :cotton,
  trim: Trim = :plain,
  size: Measurements = standard_size,
) -> Fitted {
  tiers = Tiers.of(list) else panic("these tiers don't make a skirt")
  Cut { tiers, panels, fabric, trim }.fitted_to(size)
}

// Makes a skirt of any generated tiers, by the steps that the page offers.
pub data AnyCut {
  first: Tier,
  more: List<Tier>,
  panels: PanelCount,
  fabric: Fabric,
  trim: Trim,
  size: Measurements,
}

pub fn AnyCut.cut(self, longest_cm: Longest = max_length_cm) -> Cut {
  tiers = Tiers.of([@first]) else panic("any tier makes a skirt")
  var cut = Cut { tiers, panels: @panels, fabric: @fabric, trim: @trim }
  for next in @more {
    cut.tiers.add_ruffle(longest_cm)
    last = cut.tiers.list.size - 1
    cut.tiers.restyle(last, next.shape, next.fullness)
    cut.tiers.set_depth(last, next.depth_cm, longest_cm)
  }

  cut
}

pub fn AnyCut.fitted(self) -> Fitted { @cut().fitted_to(@size) }

pub fn costume(preset: Preset, size: Measurements = standard_size) -> Fitted {
  preset.outfit().cut.fitted_to(size)
}

// With a `least_fullness` of 100, no tier is a band that holds in the one above.
pub fn random_fitted(
  seed: Int,
  least_fullness: Int = 40,
  size: Measurements = standard_size,
) -> Fitted {
  var dice = random.new(seed)
  tiers = List.filled_by(
    1 + dice.below(4),
    _ => tier(
      Shape.all[dice.below(6)],
      8 + dice.below(45),
      least_fullness + dice.below(251 - least_fullness),
    ),
  )
  sample = AnyCut {
    first: tiers[0],
    more: tiers[1..],
    panels: panel_counts[dice.below(5)],
    fabric: Fabric.all[dice.below(6)],
    trim: Trim.all[dice.below(5)],
    size,
  }

  sample.cut(longest_cm: size.longest_skirt_cm()).fitted_to(size)
}
