import ../rules/presets { Preset }
import ../rules/samples { costume, fitted_of, random_fitted, size_of, tier }
import ../rules/tiers { Shape }
import ./rig { Rig, rig_for, steady_hand }
import ./turntable { Drive }

// Returns every width that it saw.
fn Record.watch(edit self, edit rig: Rig, drive: Drive, tenths: Size) -> ignorable List<F64> {
  List.filled_by(tenths, _ => {
    rig.run(drive, 0.1)
    @observe(rig.cloth, rig.stand)
    @report.width
  })
}

test "at the same speed, the cut decides how a skirt flies" {
  (preset, manner) = each(
    (Preset.swing, Manner.floating),
    (Preset.ballroom, Manner.rippling),
    (Preset.dirndl, Manner.belling),
  )
  var rig = rig_for(costume(preset)), record = Record()
  record.watch(edit rig, :motor(8.0), 50)
  expect record.report.manner == manner
}

test "a skirt wraps and then hangs after a stop, and its widest outline stays" {
  var rig = rig_for(costume(Preset.swing)), record = Record()
  record.watch(edit rig, :brake, 10)
  expect record.report.best is none and record.outline.rim.is_empty()

  var widths = record.watch(edit rig, :motor(-8.0), 30)
  expect record.report.best is some(spun) and spun.wind is none
  widths += record.watch(edit rig, :brake, 7)
  expect record.report.manner == :wrapping
  widths += record.watch(edit rig, :brake, 50)
  expect record.report.manner == :hanging

  best = record.report.best else panic("it has been spun")
  expect widths.max() == best.width and (best.wind else 0.0) > 1.5
  outline_width = 2.0 * record.outline.rim.sum(point => point.xz().length()) / 96.0
  expect outline_width.is_near(best.width, 1e-9)
}

test "a skirt that was trailing when the stand stopped isn't said to have wound on that far" {
  var rig = rig_for(costume(Preset.lyrical)), record = Record()
  record.watch(edit rig, :flick(10.0), 5)

  // The hem is a quarter of a turn behind, and the air stops it 0.7 radians after it catches up.
  expect rig.reading().twist < -1.5
  record.watch(edit rig, :brake, 30)
  expect record.report.best?.wind is some(wind) and wind < 0.9
}

test "a skirt winds on as far as its hem gets past its waist, the way that it was spun" {
  set_time_limit(120s)
  seed = each(0..12)
  way = if seed % 2 == 0 { 1.0 } else { -1.0 }
  var rig = rig_for(random_fitted(seed)), record = Record(), furthest = 0.0
  record.watch(edit rig, :flick(10.0 * way), 2 + 2 * seed)
  for _ in 0..120 {
    rig.run(:brake, 1.0 / 60.0)
    record.observe(rig.cloth, rig.stand)
    if rig.stand.is_still() { furthest = max(furthest, way * rig.reading().twist) }
  }

  expect record.report.best?.wind is some(wind) and wind.is_near(furthest, 0.02)
}

type Stop = brake | press | drag_and_hold | run_down

// Returns the figure, and the furthest that the hem was seen past its waist with the stand still.
// Once it has caught up, it may swing past either way.
fn wind_after(stop: Stop, take rig: Rig) -> (F64, F64) {
  var record = Record(), furthest = 0.0, still_looks = 0, has_caught_up = false
  way = if rig.stand.speed < 0.0 { -1.0 } else { 1.0 }
  record.observe(rig.cloth, rig.stand)
  match stop {
    :brake => rig.stand.drive = :brake
    :run_down => rig.stand.drive = :coast
    :press => rig.stand.grab()
    :drag_and_hold => {
      rig.stand.grab()
      rig.stand.drag(way)
    }
  }

  while still_looks < 90 {
    rig.run(copy rig.stand.drive, 1.0 / 60.0)
    record.observe(rig.cloth, rig.stand)
    twist = rig.reading().twist
    has_caught_up = has_caught_up or way * twist > 0.0
    if not rig.stand.is_still() { continue }
    if has_caught_up { furthest = max(furthest, twist.abs()) }
    still_looks += 1
  }

  (record.report.best?.wind else panic("it has stopped"), furthest)
}

test "however it's stopped, a skirt winds as far as its hem gets ahead, and a press is a dead stop" {
  set_time_limit(120s)
  seed = each(0..12)

  // The shorter a skirt is, the sooner its hem turns back.
  short = fitted_of([tier(Shape.all[seed % 6], 8 + 3 * seed)])
  var rig = rig_for(each(short, random_fitted(seed)))
  rig.run(:motor((if seed % 2 == 0 { 1.0 } else { -1.0 }) * (2.0 + 0.9 * F64(seed))), 2.0)
  winds = Stop.all.map(stop => {
    (wind, furthest) = wind_after(stop, rig)
    expect wind.is_near(furthest, 0.02)
    wind
  })

  expect winds[Int(Stop.press)].is_near(winds[Int(Stop.brake)], 0.02)
}

test "a last twitch backward, by the hand or by Reverse, doesn't hide how far the hem runs on" {
  var rig = rig_for(costume(Preset.swing)), record = Record()
  record.watch(edit rig, :motor(8.0), 20)
  if each(true, false) {
    record.watch(edit rig, steady_hand(none), 1)
    record.watch(edit rig, steady_hand(rig.stand.angle - 0.014), 20)
  } else {
    record.watch(edit rig, :flick(-10.0), 3)
    expect rig.stand.speed < 0.0
    record.watch(edit rig, :brake, 20)
  }

  expect record.report.best?.wind is some(wind) and wind > 2.8
}

// Whether a stand would go on standing still, if it were left as it is.
fn stays_still(take stand: Turntable) -> Bool {
  for _ in 0..100 {
    if not stand.is_still() { return false }
    stand.advance()
  }

  true
}

type Step = flick(i8) | motor(i8) | press | drag(i8) | coast | brake | clear
type Steps = List<(Step, u8)> where it.size <= 6

test "however the stand is driven, winding is reported just when a measured spin has ended" (
  steps: Steps,
) {
  set_time_limit(120s)
  cloth = Cloth(fitted_of([tier(:circle, 8)]))
  var stand = Turntable {}, record = Record(), has_spun = false, has_stopped = false
  var held_ticks: Int? = none  // How long a hand has been on the stand without moving.
  for (step, ticks) in steps {
    match step {
      :flick(speed) => stand.drive = :flick(F64(speed) / 30.0)
      :motor(speed) => stand.drive = :motor(F64(speed) / 30.0)
      :press => stand.grab()
      :drag(angle) => {
        if held_ticks is none { stand.grab() }
        stand.drag(F64(angle) / 100.0)
      }
      :coast => stand.drive = :coast
      :brake => stand.drive = :brake
      :clear => {
        record.forget_best()
        (has_spun, has_stopped) = (false, false)
      }
    }

    held_ticks = match step {
      :drag(0) => held_ticks else 0
      :press | :drag(_) => 0
      :clear => held_ticks
      else => none
    }

    for _ in 0..=2 * Int(ticks) {
      stand.advance()
      stand.hold_for(1)
      held_ticks = held_ticks.map(count => count + 1)
      record.observe(cloth, stand)
      has_spun = has_spun or not stand.is_still()

      // A hand that has been still for under 0.4 seconds may be only turning back.
      is_lingering = held_ticks is some(count) and count < 240
      has_stopped = has_stopped or (has_spun and stays_still(stand) and not is_lingering)
      expect (record.report.best?.wind is not none) == has_stopped
    }
  }
}

// In slow motion there are only a few ticks between looks, so several fall in the standstill.
test "turning the stand back neither gives a figure for winding nor changes the last stop's" {
  set_time_limit(120s)
  back: Drive = each(Drive.motor(-8.0), Drive.flick(-10.0), steady_hand(-100.0))
  var rig = rig_for(costume(Preset.swing)), record = Record()
  if each(false, true) {
    record.watch(edit rig, :motor(0.5), 2)
    record.watch(edit rig, :brake, 10)
    expect record.report.best?.wind is not none
  }

  before = copy record.report.best?.wind
  record.watch(edit rig, :motor(8.0), 20)
  while rig.stand.speed > -1.0 {
    rig.run(back, 1.0 / 600.0)
    record.observe(rig.cloth, rig.stand)
  }

  expect record.report.best?.wind == before
}

test "any hem's best height is the highest that its knots have been, on average" {
  set_time_limit(120s)
  var rig = rig_for(random_fitted(each(0..6))), record = Record(), highest = 0.0
  for step in 0..20 {
    record.watch(edit rig, if step < 12 { :motor(9.0) } else { :brake }, 1)
    points = rig.cloth.pose.points
    highest = max(highest, 1.08 + points[points.size - 96..].sum(point => point.y) / 96.0)
  }

  expect (record.report.best?.height else 0.0).is_near(highest, 1e-9)
}

test "a skirt that's sewn in mid-spin sets no record until it has found its own shape" {
  stand = Turntable { speed: 8.0 }
  var rig = Rig { cloth: Cloth(costume(Preset.lyrical), stand), stand }, record = Record()
  record.watch(edit rig, :motor(8.0), 9)
  expect record.report.best is none
  record.watch(edit rig, :motor(8.0), 2)
  expect record.report.best is not none
}

test "a bubble skirt's outline goes round its bulge, and not its narrow hem" {
  var rig = rig_for(costume(Preset.bubble)), record = Record()
  record.watch(edit rig, :motor(12.0), 30)

  // The band is 171 cm round, so it's at most 55 cm across.
  expect 2.0 * record.outline.rim.sum(point => point.xz().length()) / 96.0 > 0.7
}

test "on the smallest form and the largest, a skirt flies, wraps, and hangs above its own floor" {
  set_time_limit(120s)
  size = each(size_of(50, 50, 70), size_of(130, 160, 125))
  var rig = rig_for(costume(each(Preset.swing, Preset.dirndl), size: size)), record = Record()
  record.watch(edit rig, :motor(10.0), 40)
  expect record.report.manner is :floating | :rippling | :belling
  manners = List.filled_by(80, _ => {
    record.watch(edit rig, :brake, 1)
    record.report.manner
  })

  expect manners.has(:wrapping) and record.report.manner == :hanging

  // The hips and the folds lift a hem a little.
  hanging_cm = size.to_floor_cm - rig.cloth.fitted.cut.tiers.length_cm()
  expect -1.0 < 100.0 * rig.reading().height - F64(hanging_cm) < 3.0
}
