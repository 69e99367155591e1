import math { pi }
import ./camera { Camera }
import ./raster { Sprite }
import ./surface { raster_for }

// A level view, with a pixel to each centimeter.
fn seen_at(angle: F64) -> Sprite {
  camera = Camera(0.0, 100.0)
  parts = surfaces(angle, 0.0)
  var raster = raster_for(parts, camera)
  for part in parts { part.draw(edit raster, camera, finish, covering()) }
  raster.finish()
}

fn covered_cm(sprite: Sprite, below_waist: Int) -> Int {
  line = 4 * sprite.width * (below_waist - sprite.top)
  List.filled_by(sprite.width, x => sprite.bytes[line + 4 * x + 3]).count(alpha => alpha > 0)
}

test "the form is drawn at the size that the cloth meets, and turns with the stand" {
  expect covered_cm(seen_at(0.0), 18) == 30
  expect covered_cm(seen_at(pi / 2.0), 18) == 22
}

test "one ankle hides the other when the form is side on" {
  expect covered_cm(seen_at(0.0), 100) == 10
  expect covered_cm(seen_at(pi / 2.0), 100) == 6
}
