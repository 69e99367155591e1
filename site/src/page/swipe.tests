test "only the end of a swipe counts, and a pause forgets it" {
  var swipe = Swipe(500.0, 0.0)
  expect swipe.move_to(100.0, 300.0) == -400.0
  expect swipe.move_to(120.0, 340.0) == 20.0
  expect swipe.move_to(180.0, 380.0) == 60.0
  expect swipe.speed_at(380.0) == 1000.0
  expect swipe.speed_at(500.0) == 0.0
}

expect Swipe(5.0, 7.0).speed_at(7.0) == 0.0
