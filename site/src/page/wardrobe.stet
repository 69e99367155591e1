// The two outfits, and which of them is being worked on.
import widgets/toasts
import ../rules/outfit { Outfit }
import ../rules/presets { Preset, preset_with }

pub table Lane | label: Str {
  left         | "Left"
  right        | "Right"
}

pub var outfits: List<Outfit> = [Preset.swing.outfit(), Preset.ballroom.outfit()]
pub var selected = Lane.left
pub var is_comparing = true

pub live lanes: List<Lane> = Lane.all.filter(lane => @is_comparing or lane == @selected)
pub live shown: List<Outfit> = @lanes.map(lane => @outfits[Int(lane)])
pub live outfit = @outfits[Int(@selected)]

pub fn name_in(lane: Lane) -> Text { preset_with(@outfits[Int(lane)].cut)?.label else "Your cut" }

pub fn select(lane: Lane) { @selected = lane }

pub fn compare(is_on: Bool) { @is_comparing = is_on }

pub action wear(preset: Preset) {
  overlap if running

  (index, replaced) = (Int(@selected), copy @outfit)
  @outfits[index] = preset.outfit()
  if preset_with(replaced.cut) is not none { return }
  if await toasts.show_with_button("{preset.label} has replaced your cut.", "Undo") {
    @outfits[index] = replaced
  }
}
