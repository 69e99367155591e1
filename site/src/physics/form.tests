import math { pi, tau }
import ../rules/cut { PanelCount }
import ../rules/pattern { girth_needed }
import ../rules/samples { extreme_sizes }

fn expect_to_be_cleared(size: Measurements, count: PanelCount) {
  form = Form(size)
  for down in 0..=size.longest_skirt_cm() * 10 {
    slice = form.slice_at(-F64(down) / 1000.0)
    half_width = slice.half_width + clearance
    expect 0.01 < slice.half_depth <= slice.half_width and half_width <= form.widest
    expect half_width * tau * 1000.0 <= F64(girth_needed(size, count, down))
  }
}

test "at the standard size and the extremes, the tightest pattern goes round the form at every height" {
  sizes = extreme_sizes() + [standard_size]
  expect_to_be_cleared(sizes[each(0..sizes.size)], each(4, 6, 8, 12, 16))
}

test "at any size, the tightest pattern goes round the form at every height" (
  size: Measurements,
  count: PanelCount,
) {
  expect_to_be_cleared(size, count)
}

// A tape measure goes round the form where the cloth does.
fn taped_cm(form: Form, height: F64) -> F64 {
  slice = form.slice_at(height)
  100.0 * (tau * (slice.half_depth + clearance) + 4.0 * (slice.half_width - slice.half_depth))
}

// The standard form tapes 65 cm and 90 cm, since its hips have to fit inside the cloth's circle.
test "the form has her waist, her hips and her length of leg" (size: Measurements) {
  floor = floor_height(size)
  expect floor.is_near(-F64(size.to_floor_cm) / 100.0, 1e-9)
  expect (taped_cm(Form(size), 0.0) / F64(size.waist_cm)).is_near(0.9736, 0.001)
  expect 0.93 < taped_cm(Form(size), floor / 6.0) / F64(size.hips_cm) <= 1.0
}

test "cloth is pushed out of the legs, which turn with the stand" {
  (form, beside_knee) = (Form(standard_size), vec3(0.1, -0.55, 0.0))
  moved = form.pushed_out(beside_knee, turn_by(0.0)) else panic("that's inside a leg")
  expect moved.x.is_near(0.108 + 0.006 + 0.025, 1e-9)
  expect form.pushed_out(beside_knee, turn_by(pi / 2.0)) is none
}
