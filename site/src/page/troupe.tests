import ../physics/rig { drive_for }
import ../rules/measurements { Measurements, standard_size }
import ../rules/outfit { Coloring, Outfit }
import ../rules/presets { Preset }

type Step =
  | spin(i8)
  | stop
  | wear(is_left: Bool, preset: Preset)
  | resize(Measurements)
  | recolor(Coloring)
  | clear

type Steps = List<Step> where it.size <= 4

test "whatever each form wore before, the same cut on both gives the same figures and outline" (
  before: Steps,
  after: i8,
) {
  set_time_limit(120s)
  var outfits: List<Outfit> = [Preset.tango.outfit(), Preset.lyrical.outfit()]
  var stand = Turntable { speed: 6.0 }, troupe = Troupe(), clearings = 0, size = standard_size
  _ = troupe.update(outfits.map(outfit => outfit.sewn_for(size)), clearings, stand)
  for step in before {
    match step {
      :spin(speed) => troupe.follow(drive_for(edit stand, :flick(F64(speed)), 100))
      :stop => troupe.follow(drive_for(edit stand, :brake, 100))
      :wear(is_left, preset) => outfits[if is_left { 0 } else { 1 }] = preset.outfit()
      :resize(new_size) => size = new_size
      :recolor(coloring) => outfits[0].coloring = coloring
      :clear => clearings += 1
    }

    _ = troupe.update(outfits.map(outfit => outfit.sewn_for(size)), clearings, stand)
  }

  outfits[1].cut = outfits[0].cut
  _ = troupe.update(outfits.map(outfit => outfit.sewn_for(size)), clearings, stand)
  troupe.follow(drive_for(edit stand, :flick(F64(after)), 100))
  expect troupe.twirlers[0].report() == troupe.twirlers[1].report()
  expect troupe.twirlers[0].outline() == troupe.twirlers[1].outline()
}

test "a change keeps a skirt's motion and its best, or just its motion, or neither" {
  set_time_limit(120s)
  swing = Preset.swing.outfit().sewn_for(standard_size)
  tango = Preset.tango.outfit().sewn_for(standard_size)
  dyed = Skirt { ..swing, coloring: tango.coloring }
  (before, after, clearings, keeps_motion, keeps_best) = each(
    ([swing, tango][..], [dyed, tango][..], 0, true, true),
    ([swing][..], [dyed][..], 0, true, true),
    ([swing, tango][..], [dyed, tango][..], 1, true, false),
    ([swing, tango][..], [dyed][..], 0, true, false),
    ([swing, tango][..], [tango][..], 0, false, false),
    ([swing, tango][..], [swing, swing][..], 0, false, false),
    ([swing][..], [swing, tango][..], 0, false, false),
    ([swing][..], [tango][..], 0, false, false),
  )
  var stand = Turntable {}, troupe = Troupe()
  _ = troupe.update(before, 0, stand)
  troupe.follow(drive_for(edit stand, :motor(8.0), 200))
  hem = troupe.twirlers[0].hem()

  expect troupe.update(after, clearings, stand) and troupe.twirlers.size == after.size
  expect troupe.twirlers[0].hem() == if keeps_motion { hem } else { dress(after[0], stand).hem() }
  expect troupe.twirlers.all(twirler => (twirler.report().best is not none) == keeps_best)
  expect not troupe.update(after, clearings, stand)
}
