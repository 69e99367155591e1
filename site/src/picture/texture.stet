// The colors of a tube, worked out once so that drawing only has to look them up.
import vectors { Vec3, vec3 }

// Red, green and blue, from 0 to 255.
pub type Color = Vec3<F64>

pub fn color_of(hex: u32) -> Color {
  vec3(F64(u8.wrap(hex >> 16)), F64(u8.wrap(hex >> 8)), F64(u8.wrap(hex)))
}

// A texel is written as 0xRRGGBB, or is this where the surface has a hole.
pub const hole: u32 = 0xff000000

fn texel_for(paint: Color?) -> u32 {
  color = paint else return hole
  (channel(color.x) << 16) | (channel(color.y) << 8) | channel(color.z)
}

fn channel(amount: F64) -> u32 { u32(amount.to_int_clamped(0, 255)) }

pub const lines_per_meter = 400.0

// Each line holds one repeat of its design in `width` texels, and goes round the tube as many times
// as `repeats` says. That keeps lace sharp on a hem that's many meters long.
pub type Texture { first_line: Int, width: Int, repeats: List<Int> = [], texels: List<u32> = [] }

// An empty texture that begins at `start`, in meters along the tube.
pub fn Texture.new(start: F64, width: Int) -> Texture {
  Texture { first_line: (start * lines_per_meter).floor().to_int_clamped(), width }
}

// Adds lines until the texture reaches `end`, in meters along the tube. `paint` is given a place
// across the repeat, from 0 to 1, and one along the tube.
pub fn Texture.extend(edit self, end: F64, repeats: Int, paint: fn(F64, F64) -> Color?) {
  loop {
    along = (F64(@first_line + @repeats.size) + 0.5) / lines_per_meter
    if along > end { return }
    @repeats.push(repeats)
    for column in 0..@width {
      @texels.push(texel_for(paint((F64(column) + 0.5) / F64(@width), along)))
    }
  }
}

// Drawing steps from pixel to pixel in whole numbers that have this many bits after the point.
pub const fraction_bits = 24

pub fn fixed(number: F64) -> Int { (number * F64(1 << fraction_bits)).to_int_clamped() }

// Both arguments are such numbers. `around` is in turns.
pub fn Texture.texel_at(self, around: Int, line: Int) -> u32 {
  nearest = ((line >> fraction_bits) -% @first_line).clamp(0, @repeats.size - 1)
  across = (around *% @repeats[nearest]) & ((1 << fraction_bits) - 1)
  @texels[nearest *% @width +% ((across *% @width) >> fraction_bits)]
}
