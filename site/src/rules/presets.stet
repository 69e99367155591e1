// Well-known costumes to start from.
import ./cut { Cut, Fabric, PanelCount, Trim }
import ./outfit { Coloring, Dye, Outfit, Print }
import ./tiers { Depth, Fullness, Shape, Tier, Tiers }

pub table Preset | label: Str | panels: PanelCount | fabric: Fabric | trim: Trim | dye: Dye
    | print: Print {
  swing    | "Swing"    | 4  | :cotton  | :ribbon    | :scarlet    | :dots
  ballroom | "Ballroom" | 8  | :satin   | :horsehair | :jade       | :solid
  flamenco | "Flamenco" | 6  | :cotton  | :lace      | :scarlet    | :solid
  prairie  | "Prairie"  | 4  | :cotton  | :lace      | :cornflower | :solid
  kathak   | "Kathak"   | 16 | :satin   | :coins     | :marigold   | :spokes
  dervish  | "Dervish"  | 12 | :denim   | :horsehair | :ivory      | :solid
  lyrical  | "Lyrical"  | 4  | :chiffon | :plain     | :orchid     | :solid
  dirndl   | "Dirndl"   | 4  | :velvet  | :ribbon    | :jade       | :bands
  bubble   | "Bubble"   | 8  | :taffeta | :plain     | :orchid     | :spokes
  tango    | "Tango"    | 6  | :satin   | :plain     | :cornflower | :solid
}

table tiers_of(preset: Preset) -> List<Tier> {
  :swing    => [tier(:circle, 62)]
  :ballroom => [tier(:double_circle, 72)]
  :flamenco => [tier(:trumpet, 56), tier(:double_circle, 16, 130), tier(:double_circle, 16, 130)]
  :prairie  => [tier(:rectangle, 22, 200), tier(:rectangle, 24, 175), tier(:rectangle, 26, 175)]
  :kathak   => [tier(:trumpet, 80, 130)]
  :dervish  => [tier(:circle, 92)]
  :lyrical  => [tier(:circle, 58, 140)]
  :dirndl   => [tier(:rectangle, 64, 250)]
  :bubble   => [tier(:circle, 52, 150), tier(:rectangle, 8, 40)]
  :tango    => [tier(:gore, 70)]
}

fn tier(shape: Shape, depth_cm: Depth, fullness: Fullness = 100) -> Tier {
  Tier { shape, depth_cm, fullness }
}

pub fn Preset.outfit(self) -> Outfit {
  tiers = Tiers.of(tiers_of(self)) else panic("a preset's tiers make a skirt")
  Outfit {
    cut: Cut { tiers, panels: @panels, fabric: @fabric, trim: @trim },
    coloring: Coloring { dye: @dye, print: @print },
  }
}

// A cut keeps its name in any color.
pub fn preset_with(cut: Cut) -> Preset? {
  Preset.all.first_where(preset => preset.outfit().cut == cut)
}

expect Preset.all.all(preset => preset_with(preset.outfit().cut) == preset)
