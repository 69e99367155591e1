import ./pattern { draft }
import ./samples { fitted_of, tier }

test "a circle opens flat, and more cloth than that gets no further" {
  expect widest_mm(draft(fitted_of([tier(each(:circle, :double_circle), 60)]))) == 2 * (106 + 600)
}

test "a half circle opens only to a cone" {
  // The hem is 672 + 600 pi = 2557 mm round.
  expect widest_mm(draft(fitted_of([tier(:half_circle, 60)]))) == 814
}

test "a gathered rectangle opens only to a drum" {
  expect widest_mm(draft(fitted_of([tier(:rectangle, 60, 250)]))) == 534
}

test "a tight band holds in the circle above it" {
  // The band's radius is 282 mm. The 600 mm of circle go out from 106 to 494, and back to 282.
  expect widest_mm(draft(fitted_of([tier(:circle, 60), tier(:rectangle, 10, 40)]))) == 2 * 494
}

test "each level reaches as far as its tightest limit" (sizes: List<u8>) {
  girths = sizes.map(size => Int(size))
  for level, reach in reaches_of(girths) {
    limits = List.filled_by(girths.size, other => girths[other] * 113 / 710 + (level - other).abs())
    expect limits.min() == reach
  }
}

test "a point that's too far out is drawn straight in to the limit" {
  (x, z) = hold_within(0.5, 3.0, -4.0)
  expect x.is_near(0.3, 1e-6) and z.is_near(-0.4, 1e-6)
  expect hold_within(0.5, F64.nan(), 0.0) == (0.0, 0.0)
}
