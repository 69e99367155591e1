// An outfit as it's written in the page's address, such as "4-cotton-lace-jade-dots-circle.60.100",
// and a size, such as "85.110.100". An outfit's name is written apart from the rest.
import ./cut { Cut, Fabric, PanelCount, Trim }
import ./given_name { GivenName }
import ./measurements { Measurements }
import ./outfit { Coloring, Dye, Outfit, Print }
import ./tiers { Depth, Fullness, Shape, Tier, Tiers }

pub fn write(outfit: Outfit) -> Text {
  Outfit { cut, coloring, .. } = outfit
  tiers = cut.tiers.list.map(tier => "{tier.shape.name}.{tier.depth_cm}.{tier.fullness}").join("-")
  colors = "{coloring.dye.name}-{coloring.print.name}"
  "{cut.panels}-{cut.fabric.name}-{cut.trim.name}-{colors}-{tiers}"
}

// What a form wears, given what a link has for it. A skirt that can't be read loses its name too.
pub fn read_outfit(written: Str?, name: Str, usual: Outfit) -> Outfit {
  worn = if written is some(text) { parse(text) else return usual } else { usual }
  Outfit { ..worn, name: GivenName(name) }
}

pub fn parse(text: Str) -> Outfit? {
  words = text.split('-').list()
  [panels, fabric, trim, dye, print, ..] = words else return none
  var tiers = List<Tier>()
  for word in words[5..] { tiers.push(try parse_tier(word)) }

  cut = Cut {
    tiers: try Tiers.of(tiers),
    panels: try PanelCount.of(try panels.to_int()),
    fabric: try Fabric.from_name(fabric),
    trim: try Trim.from_name(trim),
  }

  Outfit {
    cut,
    coloring: Coloring { dye: try Dye.from_name(dye), print: try Print.from_name(print) },
  }
}

fn parse_tier(text: Str) -> Tier? {
  [shape, depth_cm, fullness] = text.split('.').list() else return none
  Tier {
    shape: try Shape.from_name(shape),
    depth_cm: try Depth.of(try depth_cm.to_int()),
    fullness: try Fullness.of(try fullness.to_int()),
  }
}

pub fn write_size(size: Measurements) -> Text {
  "{size.waist_cm}.{size.hips_cm}.{size.to_floor_cm}"
}

pub fn parse_size(text: Str) -> Measurements? {
  [waist, hips, to_floor] = text.split('.').list() else return none
  Measurements.of(try waist.to_int(), try hips.to_int(), try to_floor.to_int())
}
