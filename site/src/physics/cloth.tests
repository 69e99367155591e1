import math
import ../rules/cut { Fabric, Trim }
import ../rules/measurements { Measurements, standard_size }
import ../rules/pattern { draft }
import ../rules/presets { Preset }
import ../rules/reach { widest_mm }
import ../rules/samples { costume, extreme_sizes, fitted_of, random_fitted, size_of, tier }
import ../rules/seams { seams_of }
import ./rig { Rig, rig_for, spinning, steady_hand }
import ./turntable { Drive, Turntable }
import ./weave { Thread }

test "on a still stand, a skirt hangs straight and comes to rest" {
  var rig = rig_for(fitted_of([tier(:circle, 60)]))
  rig.run(:brake, 5.0)
  reading = rig.reading()
  expect reading.width < 0.5 and reading.lift.abs() < 0.05
  expect reading.twist.abs() < 0.05 and reading.speed < 0.02
}

test "with cloth to spare, heavy fabric flies out about as a swung chain would" {
  // A pendulum of the same weight, 0.4 m long, on a 0.106 m arm at 8 radians a second, rises by
  // 70%.
  lift = spinning(fitted_of([tier(:circle, 55)], fabric: :denim)).reading().lift
  expect 0.6 < lift < 0.85
}

test "a narrow cut opens to its pattern's limit" {
  width = spinning(fitted_of([tier(:half_circle, 60)])).reading().width
  expect 0.78 < width <= 0.814
}

// A skirt swings to and fro for a while after it's spun up, so this is a mean over three seconds.
fn mean_twist(fabric: Fabric, speed: F64) -> F64 {
  var rig = spinning(fitted_of([tier(:circle, 60)], fabric: fabric), speed), total = 0.0
  for _ in 0..20 {
    rig.run(:motor(speed), 0.15)
    total += rig.reading().twist
  }

  total / 20.0
}

test "light fabric trails further behind than heavy fabric, whichever way it spins" {
  way = each(1.0, -1.0)
  expect mean_twist(:chiffon, 8.0 * way) * way < mean_twist(:denim, 8.0 * way) * way - 0.2
}

test "coins throw a light hem wider" {
  plain = spinning(fitted_of([tier(:circle, 60)], fabric: :chiffon)).reading()
  weighted = spinning(fitted_of([tier(:circle, 60)], fabric: :chiffon, trim: :coins)).reading()
  expect weighted.width > plain.width + 0.02
}

test "a sudden stop winds the skirt round the form, and then it unwinds" {
  var rig = spinning(fitted_of([tier(:circle, 60)]))
  rig.run(:brake, 0.8)
  expect rig.reading().twist > 1.5 and rig.reading().width < 0.7
  rig.run(:brake, 6.0)
  expect rig.reading().twist.abs() < 0.1
}

test "a skirt that's sewn on a spinning stand is already flying" {
  fitted = fitted_of([tier(:circle, 60)])
  stand = Turntable { angle: 2.0, speed: 8.0 }
  var rig = Rig { cloth: Cloth(fitted, stand), stand }
  settled = spinning(fitted).reading().width
  for _ in 0..10 {
    expect rig.reading().width.is_near(settled, 0.1) and rig.reading().twist.abs() < 0.5
    rig.run(:motor(8.0), 0.1)
  }
}

// The threads along each seam.
fn stitches_of(fitted: Fitted) -> List<List<Thread>> {
  weave = sew(fitted)
  grid = weave.grid
  between = Map.of(weave.threads, thread => ((thread.from, thread.to), thread))
  seams_of(draft(fitted)).map(seam => {
    edge = seam.second
    gaps = if edge.side == :top { grid.gaps_across() } else { grid.gaps_down(edge.ring) }
    List.filled_by(gaps, gap => {
      ends = (grid.knot_on(edge, gap), grid.knot_on(edge, gap + 1))
      between.get(ends) else panic("a stitch is missing")
    })
  })
}

fn Cloth.span_of(self, thread: Thread) -> F64 {
  (@pose.points[thread.to] - @pose.points[thread.from]).length()
}

fn Cloth.expect_to_hold(self, seam: [Thread]) {
  (most_in_all, most_for_one) = if seam[0].grain == :weft { (1.06, 1.07) } else { (1.12, 1.13) }
  expect seam.sum(stitch => @span_of(stitch)) / seam.sum(stitch => stitch.length) < most_in_all
  for stitch in seam { expect @span_of(stitch) / stitch.length < most_for_one }
}

// Spins a skirt flat out, throws it into reverse and stops it dead.
fn expect_to_survive(fitted: Fitted) {
  var rig = rig_for(fitted)
  threads = sew(fitted).threads.filter(thread => thread.grain != :bias)
  flat_length = math.sum_of(threads, thread => thread.length)
  limit = F64(widest_mm(draft(fitted))) / 1000.0
  seams = stitches_of(fitted)
  for drive in [Drive.motor(100.0), Drive.motor(-100.0), Drive.brake] {
    for _ in 0..6 {
      for _ in 0..10 {
        rig.run(drive, 0.025)
        for seam in seams { rig.cloth.expect_to_hold(seam) }
      }

      points = rig.cloth.pose.points
      stretch = math.sum_of(threads, thread => {
        max((points[thread.to] - points[thread.from]).length() - thread.length, 0.0)
      })

      expect stretch / flat_length < 0.05
      expect 0.2 * F64(fitted.size.waist_cm) / 67.0 < rig.reading().width <= limit + 1e-9
      expect points.all(point => point.y > -F64(fitted.size.to_floor_cm) / 100.0)
      expect rig.reading().speed < 40.0
    }
  }

  // The page stops moving the cloth eight seconds after the stand, so it has to be hanging by then.
  rig.run(:brake, 6.5)
  expect rig.reading().speed < 0.15 and rig.reading().twist.abs() < 0.3 and rig.reading().lift < 0.6
}

fn three_sizes() -> List<Measurements> {
  [size_of(50, 50, 70), standard_size, size_of(130, 160, 125)]
}

test "the most extreme cuts survive rough handling, from the smallest size to the largest" {
  set_time_limit(120s)
  size = three_sizes()[each(0..3)]
  longest = size.longest_skirt_cm()
  fullest = tier(:double_circle, longest / 4, 250)
  expect_to_survive(
    each(
      fitted_of([tier(:circle, longest)], fabric: :chiffon, trim: :coins, size: size),
      fitted_of([fullest, fullest, fullest, fullest], fabric: :denim, trim: :coins, size: size),
      fitted_of([tier(:rectangle, longest, 40)], panels: 16, fabric: :chiffon, size: size),
      fitted_of([tier(:trumpet, 8)], panels: 4, trim: :horsehair, size: size),
      fitted_of([tier(:trumpet, longest)], panels: 4, fabric: :velvet, size: size),
      fitted_of([tier(:trumpet, longest)], panels: 4, fabric: :denim, trim: :coins, size: size),
      fitted_of(
        [tier(:double_circle, longest - 8), tier(:rectangle, 8, 40)],
        trim: :horsehair,
        size: size,
      ),
    )
  )
}

test "every costume survives rough handling, from the smallest size to the largest" {
  set_time_limit(120s)
  expect_to_survive(costume(Preset.all[each(0..Preset.all.size)], size: three_sizes()[each(0..3)]))
}

// These have heavy flounces on narrow or shallow tiers.
fn hardest_on_seams() -> List<Fitted> {
  fullest = tier(:double_circle, 23, 250)
  [
    fitted_of([tier(:rectangle, 20, 40), tier(:double_circle, 75, 250)], 16, :chiffon, :coins),
    fitted_of([tier(:rectangle, 50, 40), tier(:double_circle, 45, 250)], 16, :denim),
    fitted_of([tier(:rectangle, 26, 40), fullest, fullest, fullest], 16, :chiffon, :coins),
    fitted_of([tier(:trumpet, 50, 40), tier(:circle, 8, 250)], 4, :satin, :coins),
    fitted_of(
      [
        tier(:double_circle, 8, 92), tier(:rectangle, 8, 192), tier(:double_circle, 69, 250),
        tier(:double_circle, 9, 250),
      ],
      4,
      :taffeta,
      :coins,
    ),
  ]
}

test "the cuts that strain a seam hardest survive rough handling" {
  set_time_limit(120s)
  expect_to_survive(hardest_on_seams()[each(0..5)].cut.fitted_to(three_sizes()[each(0..3)]))
}

// A hand reverses the stand much harder than the motor does. This looks at every tick.
fn expect_to_survive_wrenching(fitted: Fitted, ticks_each_way: Size) {
  var rig = rig_for(fitted)
  seams = stitches_of(fitted)
  for way in [1.0, -1.0, 1.0, -1.0, 1.0, -1.0] {
    for _ in 0..ticks_each_way {
      rig.run(steady_hand(rig.stand.angle + 9.0 * way), tick)
      for seam in seams { rig.cloth.expect_to_hold(seam) }
    }
  }
}

test "a seam holds when a hand wrenches a hem of coins to and fro" {
  set_time_limit(120s)
  (fitted, ticks) = each(
    (fitted_of([tier(:trumpet, 60, 40), tier(:double_circle, 8, 250)], 4, :chiffon, :coins), 420),
    (
      fitted_of(
        [
          tier(:double_circle, 28, 149), tier(:trumpet, 21, 227), tier(:rectangle, 28, 247),
          tier(:trumpet, 18, 197),
        ],
        16,
        :cotton,
        :coins,
      ),
      900,
    ),
  )
  expect_to_survive_wrenching(fitted, ticks)
}

test "every seam holds when a hand wrenches the hardest cuts and random ones, each at its own rhythm" {
  set_time_limit(120s)
  var skirts = hardest_on_seams() + List.filled_by(5, seed => random_fitted(seed))
  for edit chosen in skirts[5..] { chosen.cut.trim = :coins }
  index = each(0..skirts.size)
  expect_to_survive_wrenching(
    skirts[index].cut.fitted_to(three_sizes()[each(0..3)]),
    780 - 60 * index,
  )
}

test "a gathered seam that's spun open is as long as its shorter edge, in even stitches" {
  set_time_limit(120s)

  // The upper tier is 1344 mm round, which is 14 mm to a stitch.
  cloth = spinning(fitted_of([tier(:rectangle, 30, 200), tier(:rectangle, 40, 250)]), 12.0).cloth
  row = cloth.grid.seam_rows[2]
  for column in 0..columns {
    expect (cloth.pose.at(row, column + 1) - cloth.pose.at(row, column)).length()
      .is_near(0.014, 0.0007)
  }
}

test "random cuts survive rough handling at the standard size" {
  set_time_limit(120s)
  expect_to_survive(random_fitted(each(0..24)))
}

test "random cuts survive rough handling at every extreme of size" {
  set_time_limit(120s)
  index = each(0..10)
  expect_to_survive(random_fitted(100 + index, size: extreme_sizes()[index]))
}

// The air holds back plain chiffon more than anything else.
test "at top speed, even the lightest skirt opens most of the way that its pattern allows" {
  set_time_limit(120s)
  var light = random_fitted(each(0..12), least_fullness: 100)
  (light.cut.fabric, light.cut.trim) = (:chiffon, :plain)
  expect spinning(light, 12.0).reading().width > 0.6 * F64(widest_mm(draft(light))) / 1000.0
}

// How many columns the hem's waves move along the cloth in a fifth of a second.
fn Rig.wave_step(edit self, speed: F64) -> Int {
  last = @cloth.pose.hem_row()
  before = @cloth.pose.row(last).map(point => point.y)
  @run(:motor(speed), 0.2)
  List.filled_by(13, step => step - 6).max_by(shift => {
    math.dot(before, List.filled_by(columns, column => @cloth.pose.at(last, column + shift).y))
  }) else panic("there are shifts to try")
}

test "the waves in a full skirt travel backward along its cloth" {
  way = each(1, -1)
  var rig =
    spinning(fitted_of([tier(each(:circle, :double_circle), 70)], fabric: :satin), 8.0 * F64(way))
  for _ in 0..10 { expect rig.wave_step(8.0 * F64(way)) * way < 0 }
}

fn crests_with(trim: Trim) -> Int {
  pose = spinning(fitted_of([tier(:double_circle, 60)], trim: trim)).cloth.pose
  heights = List.filled_by(columns + 2, column => pose.at(pose.hem_row(), column).y)
  List
    .filled_by(columns, at => heights[at] < heights[at + 1] and heights[at + 2] < heights[at + 1])
    .count(is_crest => is_crest)
}

test "horsehair holds the hem in fewer waves" {
  expect crests_with(:horsehair) < crests_with(:plain)
}

test "two circles of chiffon flare into traveling waves, and don't stay wound on the form" {
  set_time_limit(120s)
  var rig = spinning(fitted_of([tier(:double_circle, 70)], fabric: :chiffon))

  // The pattern allows 161 cm.
  expect rig.reading().width > 1.1
  for _ in 0..10 { expect rig.wave_step(8.0) < 0 }
}
