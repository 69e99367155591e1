fn Turntable.run(edit self, seconds: F64) {
  for _ in 0..(seconds / tick).round().to_int_clamped() { @advance() }
}

test "a flick gets up to speed, and then runs down by itself" {
  var stand = Turntable { drive: :flick(-10.0) }
  stand.run(0.5)
  expect -10.0 < stand.speed < -9.0
  stand.run(10.0)
  expect stand.speed == 0.0
}

test "the motor holds its speed, and the brake stops it within a fifth of a second" {
  var stand = Turntable { drive: :motor(1000.0) }
  stand.run(5.0)
  expect stand.speed == top_speed
  stand.drive = :brake
  stand.run(0.2)
  expect stand.speed == 0.0
}

test "it comes to rest where a hand holds it" {
  var stand = Turntable { speed: 12.0, drive: :hand(-1.0) }
  stand.run(1.5)
  expect stand.is_still() and stand.angle.is_near(-1.0, 0.001)
}
