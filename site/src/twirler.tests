import ./physics/rig { drive_for }
import ./rules/link
import ./rules/measurements { Measurements, standard_size }
import ./rules/pattern { draft }
import ./rules/presets { Preset }
import ./rules/reach { widest_mm }
import ./rules/samples { AnyCut, extreme_sizes, fitted_of, tier }

// In slow motion on a fast screen, a frame can come before the next tick does.
test "a narrower cut doesn't show the last one's width, even before it has moved" {
  var stand = Turntable {}, twirler = dress(Preset.swing.outfit().sewn_for(standard_size), stand)
  twirler.follow(drive_for(edit stand, :motor(10.0), 3000))
  expect twirler.report().width > 1.2

  // Tango's hem is 184 cm round.
  twirler.change_into(Preset.tango.outfit().sewn_for(standard_size), stand)
  expect 0.3 < twirler.report().width < 0.59
  expect twirler.report().best is none and twirler.outline().rim.is_empty()
}

type Step = spin(i8) | stop | recut(AnyCut) | resize(Measurements) | recolor(Coloring) | clear
type Steps = List<Step> where it.size <= 6

test "whatever is done to a skirt, its figures stay within what its pattern allows" (
  preset: Preset,
  steps: Steps,
) {
  set_time_limit(120s)
  var outfit = preset.outfit(), size = standard_size
  var stand = Turntable {}, twirler = dress(outfit.sewn_for(size), stand)
  for step in steps {
    match step {
      :spin(speed) => twirler.follow(drive_for(edit stand, :flick(4.0 * F64(speed)), 300))
      :stop => twirler.follow(drive_for(edit stand, :brake, 100))
      :recut(sample) => outfit.cut = sample.cut()
      :resize(new_size) => size = new_size
      :recolor(coloring) => outfit.coloring = coloring
      :clear => twirler.forget_best()
    }

    skirt = outfit.sewn_for(size)
    if skirt.fitted != twirler.skirt.fitted { twirler.change_into(skirt, stand) }
    twirler.recolor(skirt.coloring)
    limit = F64(widest_mm(draft(outfit.cut.fitted_to(size)))) / 1000.0 + 1e-9
    expect twirler.report().width <= limit and (twirler.report().best?.width else 0.0) <= limit
  }
}

// These figures were taken when the form had only one size. Retuning the motion will change them,
// and so will change what an old link shows.
test "a skirt from an old link moves as it always has" {
  set_time_limit(120s)
  (text, width, height, wind) = each(
    ("4-cotton-ribbon-scarlet-dots-circle.62.100", 0.386679628, 1.017524788, 3.485176926),
    (
      "6-satin-coins-jade-solid-trumpet.56.100-double_circle.16.130-rectangle.23.60",
      0.926768923,
      0.927608204,
      0.334824707,
    ),
    ("16-chiffon-plain-jade-solid-rectangle.95.40", 0.279142803, 0.156598977, 0.852743171),
  )
  outfit = link.parse(text) else panic("that link used to open")
  var stand = Turntable {}, twirler = dress(outfit.sewn_for(standard_size), stand)
  twirler.follow(drive_for(edit stand, :motor(10.0), 900))
  twirler.follow(drive_for(edit stand, :brake, 600))
  best = twirler.report().best else panic("it has been spun")
  expect twirler.report().width.is_near(width, 1e-8) and best.height.is_near(height, 1e-8)
  expect best.wind is some(wound) and wound.is_near(wind, 1e-8)
}

// How many pixels of the form can be seen between the waist and the hem of a jade skirt. The cloth
// has more green than red, and the linen and the wood have less.
fn Twirler.showing_through(self) -> Int {
  scale = 400.0
  sprite = @picture(Camera(0.0, scale))
  hem_line = -scale * (@hem().map(point => point.y).max() else panic("a skirt has a hem"))
  var count = 0
  for line in 2..hem_line.to_int_clamped() - 1 {
    for x in 0..sprite.width {
      at = 4 * ((line - sprite.top) * sprite.width + x)
      if sprite.bytes[at] > sprite.bytes[at + 1] { count += 1 }
    }
  }

  count
}

test "at any extreme of size, no hip or leg shows through a hanging skirt, from the front or the side" {
  set_time_limit(120s)
  size = extreme_sizes()[each(0..10)]
  fitted = fitted_of([each(tier(:circle, 60), tier(:rectangle, 112, 40))], panels: 12, size: size)
  skirt = Skirt { fitted, coloring: Coloring { dye: :jade, print: :solid } }
  for angle in [0.0, 1.5] {
    var stand = Turntable { angle }, twirler = dress(skirt, stand)
    twirler.follow(drive_for(edit stand, :brake, 900))
    expect twirler.showing_through() == 0
  }
}

test "a new size changes the form as well as the skirt" (size: Measurements) {
  set_time_limit(120s)
  (outfit, stand, camera) = (Preset.tango.outfit(), Turntable {}, Camera(0.26, 100.0))
  var resized = dress(outfit.sewn_for(standard_size), stand)
  resized.change_into(outfit.sewn_for(size), stand)
  expect resized.picture(camera) == dress(outfit.sewn_for(size), stand).picture(camera)
}
