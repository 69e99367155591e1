// The outfits that are on the stage.
import ../rules/outfit { Outfit }
import ../rules/presets { Preset }

pub var shown: List<Outfit> = [Preset.flamenco.outfit()]
