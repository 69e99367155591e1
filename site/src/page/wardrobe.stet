// The two outfits, and which of them is being worked on.
import router
import widgets/toasts
import ../rules/cut { Fabric, PanelCount, Trim }
import ../rules/link
import ../rules/outfit { Dye, Outfit, Print }
import ../rules/presets { Preset, preset_with }
import ../rules/tiers { Tier }

pub table Lane | label: Str | usual: Preset {
  left         | "Left"     | :swing
  right        | "Right"    | :ballroom
}

pub var outfits: List<Outfit> = Lane.all.map(first_outfit)
pub var selected = Lane.left
pub var is_comparing = true

pub live lanes: List<Lane> = Lane.all.filter(lane => @is_comparing or lane == @selected)
pub live shown: List<Outfit> = @lanes.map(lane => @outfits[Int(lane)])
pub live outfit = @outfits[Int(@selected)]

fn first_outfit(lane: Lane) -> Outfit {
  link.parse(router.query(lane.name) else "") else lane.usual.outfit()
}

pub fn name_in(lane: Lane) -> Text { preset_with(@outfits[Int(lane)].cut)?.label else "Your cut" }

pub fn select(lane: Lane) { @selected = lane }

pub fn compare(is_on: Bool) { @is_comparing = is_on }

pub action wear(preset: Preset) {
  overlap if running

  (index, replaced) = (Int(@selected), copy @outfit)
  @outfits[index] = preset.outfit()
  if preset_with(replaced.cut) is not none { return }
  if await toasts.show_with_button("{preset.label} has replaced your cut.", "Undo") {
    @outfits[index] = replaced
  }
}

pub fn set_tier(index: Size, tier: Tier) { @outfits[Int(@selected)].cut.tiers.set(index, tier) }

pub fn add_tier() { @outfits[Int(@selected)].cut.tiers.add_ruffle() }

pub fn remove_tier(index: Size) { @outfits[Int(@selected)].cut.tiers.remove(index) }

pub fn set_panels(panels: PanelCount) { @outfits[Int(@selected)].cut.panels = panels }

pub fn set_fabric(fabric: Fabric) { @outfits[Int(@selected)].cut.fabric = fabric }

pub fn set_trim(trim: Trim) { @outfits[Int(@selected)].cut.trim = trim }

pub fn set_dye(dye: Dye) { @outfits[Int(@selected)].coloring.dye = dye }

pub fn set_print(print: Print) { @outfits[Int(@selected)].coloring.print = print }
