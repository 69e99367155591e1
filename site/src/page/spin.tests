import test_tabs { BrowserTab, css, wait }
import ./visit { hue_at, open_still, press_on_stage }

with test_tabs

// Leaves the button down. A speed is smoothed, so it takes several steps to be read in full.
fn swipe(tab: BrowserTab, pixels_per_step: F64) {
  press_on_stage(tab)
  for step in 1..=8 {
    wait(40ms)
    tab.point_at(css("canvas"), 400.0 + pixels_per_step * F64(step), 200.0)
  }
}

// The stand's speed after each of the next few tenths of a second.
fn next_speeds(tab: BrowserTab, tenths: Size) -> List<Int> {
  List.filled_by(tenths, _ => {
    wait(100ms)
    visit.rpm(tab)
  })
}

test "a swipe either way spins the stand as fast as the hand was going" {
  set_time_limit(120s)
  tab = open_still()

  // 500 pixels a second is 7 radians a second, or 67 rpm.
  swipe(tab, each(20.0, -20.0))
  tab.pointer_up()
  wait(300ms)
  expect 60 <= visit.rpm(tab) <= 67
}

test "a hand that pauses before it lets go leaves the stand still" {
  set_time_limit(120s)
  tab = open_still()
  swipe(tab, 20.0)
  wait(500ms)
  tab.pointer_up()
  wait(200ms)
  expect visit.rpm(tab) == 0
}

test "a press on the stage stops the stand dead, as the button does, and turns the motor off" {
  set_time_limit(120s)
  tab = open_still()
  tab.click("Keep spinning")
  wait(1s)
  expect visit.rpm(tab) == 70 and tab.attribute("Keep spinning", "aria-pressed") == "true"
  if each(true, false) { tab.click(css("canvas")) } else { tab.click("Stop dead") }
  wait(300ms)
  expect visit.rpm(tab) == 0 and tab.attribute("Keep spinning", "aria-pressed") == "false"
}

test "a flick from the keyboard takes the hand off the stand, so its moves then do nothing" {
  set_time_limit(120s)
  tab = open_still()
  swipe(tab, 20.0)
  expect tab.count(css("canvas.held")) == 1
  tab.press_in("Flick", "enter")
  tab.point_at(css("canvas"), 100.0, 200.0)
  wait(500ms)
  tab.pointer_up()
  wait(300ms)
  expect tab.count(css("canvas.held")) == 0 and visit.rpm(tab) > 80
}

test "the slider starts the motor, and without the motor the stand runs down" {
  set_time_limit(120s)
  tab = open_still()
  tab.type("Turns a minute", "100")
  wait(1s)
  expect visit.rpm(tab) == 100
  tab.click("Keep spinning")
  wait(1s)
  expect 80 < visit.rpm(tab) < 90
}

test "flicks add up, but only to the top speed" {
  set_time_limit(120s)
  tab = open_still()
  for _ in 0..3 {
    tab.click("Flick")
    wait(300ms)
  }

  expect 110 < visit.rpm(tab) <= 120
}

test "in slow motion, the motor takes four times as long to get going" {
  set_time_limit(120s)
  tab = open_still()
  tab.click("Slow motion")
  tab.click("Keep spinning")
  wait(1s)

  // A quarter of a second at 16 radians a second squared makes 38 rpm.
  expect 34 <= visit.rpm(tab) <= 42
}

test "a finger that scrolls past the stage doesn't stop the motor" {
  set_time_limit(120s)
  tab = open_still()
  tab.resize(390, 500)
  tab.click("Keep spinning")
  tab.finger_down(css("canvas"), 100.0, 20.0)
  tab.finger_move(css("canvas"), 100.0, 140.0)
  tab.finger_up()
  wait(1s)
  expect visit.rpm(tab) == 70
}

test "the keyboard alone can spin the stand the other way, as a swipe can" {
  set_time_limit(120s)

  // A green panel and a yellow one meet at the front, and the turn brings one of them round.
  tab = open_still("/?left=4-denim-plain-jade-spokes-gore.70.100")
  (button, hue) = each(("Flick", "red"), ("Reverse", "green"))
  tab.press_in(button, "enter")
  expect hue_at(tab, 0.25) == hue
}

test "Reverse turns back any spin, and leaves a motor running at its speed" {
  set_time_limit(120s)
  tab = open_still()
  (start, is_motor) = each(("Flick", false), ("Keep spinning", true))
  tab.press_in(start, "enter")
  wait(500ms)
  for _ in 0..2 {
    tab.press_in("Reverse", "enter")
    speeds = next_speeds(tab, 11)
    expect speeds.any(speed => speed < 20)
    expect if is_motor { speeds[10] == 70 } else { 80 < speeds[10] < 96 }
  }
}

// The stand's speed is shown without a sign, so a turn back is a fall to nearly nothing.
fn turns_back_to(tab: BrowserTab, chosen: Int, is_slowed: Bool) -> Bool {
  speeds = next_speeds(tab, if is_slowed { 50 } else { 15 })
  speeds.any(speed => speed < 10) and speeds.last() == chosen
}

test "a speed that's chosen just after Reverse is run the other way" {
  set_time_limit(240s)
  (is_slowed, delay) = each((true, 1s), (false, 300ms))
  tab = open_still()
  tab.click("Keep spinning")
  wait(2s)
  if is_slowed { tab.click("Slow motion") }
  tab.click("Reverse")
  wait(delay)
  expect visit.rpm(tab) > 15
  tab.type("Turns a minute", "95")
  expect turns_back_to(tab, 95, is_slowed)
}

test "Keep spinning carries on turning back a flick that has just been reversed" {
  set_time_limit(240s)
  tab = open_still()
  tab.click("Flick")
  wait(1s)
  for label in ["Slow motion", "Reverse"] { tab.click(label) }
  wait(300ms)
  expect visit.rpm(tab) > 15
  tab.click("Keep spinning")
  expect turns_back_to(tab, 70, true)
}

test "a flick just after Reverse carries on turning the stand back, and then lets it run down" {
  set_time_limit(120s)
  tab = open_still()
  tab.click("Keep spinning")
  wait(2s)
  tab.click("Reverse")
  wait(100ms)
  tab.click("Flick")
  speeds = next_speeds(tab, 15)
  slowest = speeds.find_min_by(speed => speed) else panic("there are speeds")
  fastest = speeds.find_max_by(speed => speed) else panic("there are speeds")
  expect speeds[slowest] < 10 and slowest < fastest and 93 <= speeds[fastest] <= 96
  expect speeds[14] < speeds[fastest] - 10
}

test "a second Reverse straight after the first keeps the stand going the way that it was" {
  set_time_limit(120s)
  tab = open_still()
  tab.click("Flick")
  wait(1s)
  tab.click("Reverse")
  wait(100ms)
  tab.click("Reverse")
  speeds = next_speeds(tab, 3)
  expect speeds.all(speed => speed > 50) and speeds.any(speed => speed > 90)
}
