// Fills smoothly shaded triangles into pixels. A 2D canvas can't do that by itself, and nor can it
// tell which of two crossing folds is in front.
import vectors { Vec3, vec3 }

// Red, green and blue, from 0 to 255.
pub type Color = Vec3<F64>

pub fn color_of(hex: u32) -> Color {
  vec3(F64(u8.wrap(hex >> 16)), F64(u8.wrap(hex >> 8)), F64(u8.wrap(hex)))
}

// A point of a surface, as it's seen. `around` and `along` say where on the surface it is. `light`
// multiplies its color, and `shine` adds white.
pub data Sample {
  x: F64,
  y: F64,
  nearness: F64 = 0.0,
  around: F64 = 0.0,
  along: F64 = 0.0,
  light: F64 = 1.0,
  shine: F64 = 0.0,
}

Sample is vector

// A picture with four bytes to a pixel, and where its top left corner goes.
pub data Sprite { left: Int, top: Int, width: Int, height: Int, bytes: List<u8> }

pub type Raster { sprite: Sprite, nearest: List<F32> }

pub fn Raster.new(left: Int, top: Int, width: Size, height: Size) -> Raster {
  Raster {
    sprite: Sprite { left, top, width, height, bytes: List.filled(4 * width * height, u8(0)) },
    nearest: List.filled(width * height, F32.min_value()),
  }
}

pub fn Raster.finish(take self) -> Sprite { take @sprite }

// `paint` gives the color at `around` and `along`, or none where the surface has a hole.
pub fn Raster.fill(edit self, a: Sample, b: Sample, c: Sample, paint: fn(F64, F64) -> Color?) {
  area = twice_area(a, b, c)
  if area.abs() < 1e-6 { return }

  // How a sample changes from one pixel to the next.
  per_column = ((b - a) * (c.y - a.y) - (c - a) * (b.y - a.y)) * (1.0 / area)
  per_line = ((c - a) * (b.x - a.x) - (b - a) * (c.x - a.x)) * (1.0 / area)

  (left, top, width) = (@sprite.left, @sprite.top, @sprite.width)
  first_line = pixel_after(min(a.y, min(b.y, c.y)), top, @sprite.height)
  for line in first_line..pixel_after(max(a.y, max(b.y, c.y)), top, @sprite.height) {
    y = F64(top + line) + 0.5
    (from, to) = crossing(a, b, c, y)
    first = pixel_after(min(from, to), left, width)
    var sample = a + per_line * (y - a.y) + per_column * (F64(left + first) + 0.5 - a.x)
    for column in first..pixel_after(max(from, to), left, width) {
      pixel = line * width + column
      is_in_front = F32(sample.nearness) > @nearest[pixel]
      if is_in_front and paint(sample.around, sample.along) is some(color) {
        @put(pixel, sample, color)
      }

      sample += per_column
    }
  }
}

fn Raster.put(edit self, pixel: Int, sample: Sample, color: Color) {
  lit = color * sample.light + sample.shine
  @nearest[pixel] = F32(sample.nearness)
  edit bytes = @sprite.bytes[4 * pixel..4 * pixel + 4]
  bytes[0] = u8(lit.x.to_int_clamped(0, 255))
  bytes[1] = u8(lit.y.to_int_clamped(0, 255))
  bytes[2] = u8(lit.z.to_int_clamped(0, 255))
  bytes[3] = 255
}

// This is positive if the corners go clockwise on the screen.
pub fn twice_area(a: Sample, b: Sample, c: Sample) -> F64 {
  (b.x - a.x) * (c.y - a.y) - (c.x - a.x) * (b.y - a.y)
}

// Of `count` pixels that begin at `start`, the first whose middle is at `position` or beyond.
fn pixel_after(position: F64, start: Int, count: Int) -> Int {
  (position - 0.5 - F64(start)).ceil().to_int_clamped(0, count)
}

// The two places where a level line crosses a triangle's sides.
fn crossing(a: Sample, b: Sample, c: Sample, y: F64) -> (F64, F64) {
  if (a.y <= y) == (b.y <= y) { return (x_at(c, a, y), x_at(c, b, y)) }
  if (a.y <= y) == (c.y <= y) { return (x_at(b, a, y), x_at(b, c, y)) }
  (x_at(a, b, y), x_at(a, c, y))
}

fn x_at(from: Sample, to: Sample, y: F64) -> F64 {
  from.x + (to.x - from.x) * (y - from.y) / (to.y - from.y)
}
