import ./rig { drive_for, steady_hand, ticks_in }

test "a flick gets up to speed, and then runs down by itself" {
  var stand = Turntable {}
  drive_for(edit stand, :flick(-10.0), ticks_in(0.5))
  expect -10.0 < stand.speed < -9.0
  drive_for(edit stand, copy stand.drive, ticks_in(10.0))
  expect stand.speed == 0.0
}

test "the motor holds its speed, and the brake stops it within a fifth of a second" {
  var stand = Turntable {}
  drive_for(edit stand, :motor(1000.0), ticks_in(5.0))
  expect stand.speed == top_speed
  drive_for(edit stand, :brake, ticks_in(0.2))
  expect stand.speed == 0.0
}

test "the stand comes to rest where a hand holds it" {
  var stand = Turntable { speed: 12.0 }
  drive_for(edit stand, steady_hand(-1.0), ticks_in(1.5))
  expect stand.is_still() and stand.angle.is_near(-1.0, 0.001)
}

// Which way a stand last turns if it's left alone, as 1 or -1, or 0 if it doesn't turn at all.
fn way_in_the_end(take stand: Turntable) -> Int {
  var way = 0
  for _ in 0..1200 {
    if not stand.is_still() {
      way = if stand.speed > 0.0 { 1 } else { -1 }
    }

    stand.advance()
  }

  way
}

type Step = choose_speed(u8) | flick | reverse | scroll_past | swipe(i8) | motor_off | stop_dead

test "of the controls, only Reverse changes which way the stand is to turn, and it always does" (
  steps: List<(Step, u8)>,
) {
  var stand = Turntable {}
  for (step, ticks) in steps {
    before = way_in_the_end(stand)
    match step {
      :choose_speed(extra) => stand.run_motor(2.0 + F64(extra) / 25.0)
      :flick => stand.flick()
      :reverse => stand.turn_back()
      :scroll_past => {
        stand.grab()
        stand.cancel_grab()
      }
      :swipe(speed) => stand.let_go(F64(speed) / 9.0)
      :motor_off => stand.coast()
      :stop_dead => stand.stop_dead()
    }

    if before != 0 and step is :choose_speed(_) | :flick | :reverse | :scroll_past {
      expect way_in_the_end(stand) == if step == :reverse { -before } else { before }
    }

    for _ in 0..2 * Int(ticks) { stand.advance() }
  }
}
