import math { pi }
import ../rules/measurements { standard_size }
import ../rules/samples { size_of }
import ./camera { Camera }
import ./raster { Sprite }
import ./surface { raster_for }

// A level view, with a pixel to each centimeter.
fn seen_at(angle: F64, size: Measurements = standard_size) -> Sprite {
  camera = Camera(0.0, 100.0)
  parts = surfaces(Form(size), angle, 0.0)
  var raster = raster_for(parts, camera)
  for part in parts { part.draw(edit raster, camera, finish, covering(size)) }
  raster.finish()
}

fn covered_cm(sprite: Sprite, below_waist: Int) -> Int {
  line = 4 * sprite.width * (below_waist - sprite.top)
  List.filled_by(sprite.width, x => sprite.bytes[line + 4 * x + 3]).count(alpha => alpha > 0)
}

test "the form is drawn at the size that the cloth meets, and turns with the stand" {
  expect covered_cm(seen_at(0.0), 18) == 30
  expect covered_cm(seen_at(pi / 2.0), 18) == 22
}

test "one ankle hides the other when the form is side on" {
  expect covered_cm(seen_at(0.0), 100) == 10
  expect covered_cm(seen_at(pi / 2.0), 100) == 6
}

test "a fuller form is drawn fuller at the waist and the hips" {
  // The standard 21.2 cm and 31.6 cm, with the cloth's clearance, grow by 85/67 and 110/96.
  fuller = seen_at(0.0, size: size_of(85, 110, 100))
  expect [covered_cm(fuller, -1), covered_cm(fuller, 17)] == [26, 34]
}

test "any form reaches down to the turntable, and is no wider than it" (size: Measurements) {
  sprite = seen_at(0.0, size: size)
  expect covered_cm(sprite, size.to_floor_cm - 1) >= 6
  expect sprite.top + sprite.height <= size.to_floor_cm + 1 and sprite.width <= 60
}
