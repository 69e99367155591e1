// Blends a triangle's three corners across its pixels.
import ./texture { fixed, lines_per_meter }

// A point of a surface, as it's seen. `around` and `along` say where on the surface it is. Its
// color is `light` parts of the texture's and `shine` parts of white, which together are at most 1.
pub data Sample {
  x: F64,
  y: F64,
  nearness: F64 = 0.0,
  around: F64 = 0.0,
  along: F64 = 0.0,
  light: F64 = 1.0,
  shine: F64 = 0.0,
}

Sample is vector

// This is positive if the corners go clockwise on the screen.
pub fn twice_area(a: Sample, b: Sample, c: Sample) -> F64 {
  (b.x - a.x) * (c.y - a.y) - (c.x - a.x) * (b.y - a.y)
}

// A Sample in whole numbers, which are several times faster to step from pixel to pixel.
pub data Fixed { nearness: Int, around: Int, line: Int, light: Int, shine: Int }

fn Fixed.of(sample: Sample) -> Fixed {
  Fixed {
    nearness: fixed(sample.nearness),
    around: fixed(sample.around),
    line: fixed(sample.along * lines_per_meter),
    light: fixed(sample.light * 256.0),
    shine: fixed(sample.shine * 255.0),
  }
}

// These sums wrap only to spare the innermost loop its tests for overflow.
pub fn Fixed.plus(self, step: Fixed, times: Int) -> Fixed {
  Fixed {
    nearness: @nearness +% step.nearness *% times,
    around: @around +% step.around *% times,
    line: @line +% step.line *% times,
    light: @light +% step.light *% times,
    shine: @shine +% step.shine *% times,
  }
}

// The value in the middle of the pixel at (0, 0), and how it changes from one pixel to the next.
pub data Plane { origin: Fixed, per_x: Fixed, per_y: Fixed }

pub fn Plane.through(a: Sample, b: Sample, c: Sample) -> Plane {
  scale = 1.0 / twice_area(a, b, c)
  per_x = ((b - a) * (c.y - a.y) - (c - a) * (b.y - a.y)) * scale
  per_y = ((c - a) * (b.x - a.x) - (b - a) * (c.x - a.x)) * scale
  origin = a + per_x * (0.5 - a.x) + per_y * (0.5 - a.y)
  Plane { origin: Fixed.of(origin), per_x: Fixed.of(per_x), per_y: Fixed.of(per_y) }
}

pub fn Plane.at(self, x: Int, y: Int) -> Fixed { @origin.plus(@per_x, x).plus(@per_y, y) }
