test "a slow device gets a coarser picture, but a sharp one once the skirts are at rest" {
  var pace = Pace()
  for _ in 0..60 { pace.count_frame(0.016, 0.016) }
  expect pace.next_sharpness() == 2.0
  for _ in 0..60 { pace.count_frame(0.1, 0.1) }
  expect pace.next_sharpness() == 1.0 and not pace.is_resting()
  for _ in 0..20 { pace.count_frame(0.1, 0.1) }
  expect pace.next_sharpness() == 2.0 and pace.is_resting()
  pace.wake()
  expect not pace.is_resting()
}
