import ./samples { size_of }

test "moving the waist or the hips too far from the other carries it along" {
  expect standard_size.with_waist(96) == size_of(96, 96, 108)
  expect standard_size.with_waist(110) == size_of(110, 110, 108)
  expect standard_size.with_waist(50) == size_of(50, 95, 108)
  expect standard_size.with_hips(112) == size_of(67, 112, 108)
  expect standard_size.with_hips(160) == size_of(115, 160, 108)
  expect standard_size.with_hips(60) == size_of(60, 60, 108)
}

test "the longest skirt is 95 cm at the standard size, and 112 cm for the tallest" {
  expect standard_size.longest_skirt_cm() == 95
  expect size_of(50, 50, 125).longest_skirt_cm() == 112
}
