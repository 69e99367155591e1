import math { pi, tau }
import ../rules/measurements { standard_size }
import ../rules/pattern { girth_needed }

test "the tightest pattern that's drafted goes round the form at every height" {
  for down in 0..=950 {
    half_width = slice_at(-F64(down) / 1000.0).half_width + clearance
    expect half_width <= widest
      and half_width * tau * 1000.0 <= F64(girth_needed(standard_size, 4, down))
  }
}

test "cloth is pushed out of the legs, which turn with the stand" {
  beside_knee = vec3(0.1, -0.55, 0.0)
  moved = pushed_out(beside_knee, turn_by(0.0)) else panic("that's inside a leg")
  expect moved.x.is_near(0.108 + 0.006 + 0.025, 1e-9)
  expect pushed_out(beside_knee, turn_by(pi / 2.0)) is none
}
