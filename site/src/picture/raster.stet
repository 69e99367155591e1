// Fills smoothly shaded triangles into pixels. A 2D canvas can't do that by itself, and nor can it
// tell which of two crossing folds is in front.
import ./plane { Fixed, Plane, Sample, twice_area }
import ./texture { Texture, fixed, fraction_bits, hole }

// A picture with four bytes to a pixel, and where its top left corner goes.
pub data Sprite { left: Int, top: Int, width: Int, height: Int, bytes: List<u8> }

pub type Raster { sprite: Sprite, nearest: List<i32> }

pub fn Raster.new(left: Int, top: Int, width: Size, height: Size) -> Raster {
  Raster {
    sprite: Sprite { left, top, width, height, bytes: List.filled(4 * width * height, u8(0)) },
    nearest: List.filled(width * height, i32.min_value()),
  }
}

pub fn Raster.finish(take self) -> Sprite { take @sprite }

pub fn Raster.fill(edit self, a: Sample, b: Sample, c: Sample, texture: Texture) {
  if twice_area(a, b, c).abs() < 1e-3 { return }

  var top = a, middle = b, bottom = c
  if middle.y < top.y { (top, middle) = (middle, top) }
  if bottom.y < middle.y { (middle, bottom) = (bottom, middle) }
  if middle.y < top.y { (top, middle) = (middle, top) }

  (long, upper, lower) = (Side.of(top, bottom), Side.of(top, middle), Side.of(middle, bottom))
  plane = Plane.through(a, b, c)
  (left, right) = (@sprite.left, @sprite.left + @sprite.width)
  for y in max(long.first_y, @sprite.top)..min(
    pixel_after(bottom.y),
    @sprite.top + @sprite.height,
  ) {
    one = long.x_at(y)
    other = if y < lower.first_y { upper.x_at(y) } else { lower.x_at(y) }
    (from, to) = (max(min(one, other), left), min(max(one, other), right))
    if from >= to { continue }
    line_start = (y -% @sprite.top) *% @sprite.width -% left
    @fill_span(line_start + from, line_start + to, plane.at(from, y), plane.per_x, texture)
  }
}

// The first pixel whose middle is at `position` or beyond.
fn pixel_after(position: F64) -> Int { (position - 0.5).ceil().to_int_clamped() }

// One side of a triangle, from the first line of pixels that it crosses.
type Side { first_y: Int, x: Int, slope: Int }

fn Side.of(upper: Sample, lower: Sample) -> Side {
  first_y = pixel_after(upper.y)
  slope = (lower.x - upper.x) / (lower.y - upper.y + 1e-9)
  x = upper.x + slope * (F64(first_y) + 0.5 - upper.y)
  Side { first_y, x: fixed(x + 0.5), slope: fixed(slope) }
}

fn Side.x_at(self, y: Int) -> Int { (@x +% @slope *% (y -% @first_y)) >> fraction_bits }

fn Raster.fill_span(edit self, from: Int, to: Int, start: Fixed, step: Fixed, texture: Texture) {
  edit nearest = @nearest[from..to]
  edit bytes = @sprite.bytes[4 * from..4 * to]
  var next = start
  for pixel in 0..nearest.size {
    here = next
    next = here.plus(step, 1)
    nearness = i32.wrap(here.nearness >> 12)
    if nearness <= nearest[pixel] { continue }
    texel = texture.texel_at(here.around, here.line)
    if texel == hole { continue }

    nearest[pixel] = nearness
    color = lit(
      texel,
      u32.wrap(here.light >> fraction_bits),
      u32.wrap(max(here.shine, 0) >> fraction_bits),
    )
    edit rgba = bytes[4 * pixel..4 * pixel + 4]
    (rgba[0], rgba[1], rgba[2], rgba[3]) =
      (u8.wrap(color >> 16), u8.wrap(color >> 8), u8.wrap(color), 255)
  }
}

// Red and blue are far enough apart to share one multiplication.
fn lit(texel: u32, light: u32, shine: u32) -> u32 {
  red_and_blue = ((texel & 0xff00ff) *% light) & 0xff00ff00
  green = ((texel & 0x00ff00) *% light) & 0x00ff0000
  ((red_and_blue | green) >> 8) +% shine *% 0x010101
}
