import ../physics/rig { drive_for }
import ../rules/measurements { Measurements, standard_size }
import ../rules/outfit { Coloring, Outfit }
import ../rules/presets { Preset }

type Step =
  | spin(i8)
  | stop
  | wear(is_left: Bool, preset: Preset)
  | resize(Measurements)
  | recolor(Coloring)
  | clear

type Steps = List<Step> where it.size <= 4

test "whatever each form wore before, the same cut on both gives the same figures and outline" (
  before: Steps,
  after: i8,
) {
  set_time_limit(120s)
  var outfits: List<Outfit> = [Preset.tango.outfit(), Preset.lyrical.outfit()]
  var stand = Turntable { speed: 6.0 }, troupe = Troupe(), clearings = 0, size = standard_size
  _ = troupe.update(outfits.map(outfit => outfit.sewn_for(size)), clearings, stand)
  for step in before {
    match step {
      :spin(speed) => troupe.follow(drive_for(edit stand, :flick(F64(speed)), 100))
      :stop => troupe.follow(drive_for(edit stand, :brake, 100))
      :wear(is_left, preset) => outfits[if is_left { 0 } else { 1 }] = preset.outfit()
      :resize(new_size) => size = new_size
      :recolor(coloring) => outfits[0].coloring = coloring
      :clear => clearings += 1
    }

    _ = troupe.update(outfits.map(outfit => outfit.sewn_for(size)), clearings, stand)
  }

  outfits[1].cut = outfits[0].cut
  _ = troupe.update(outfits.map(outfit => outfit.sewn_for(size)), clearings, stand)
  troupe.follow(drive_for(edit stand, :flick(F64(after)), 100))
  expect troupe.twirlers[0].report() == troupe.twirlers[1].report()
  expect troupe.twirlers[0].outline() == troupe.twirlers[1].outline()
}
