// Lights and draws a tube of points, such as a skirt or a leg.
import vectors { vec3 }
import ../physics/form { Point }
import ./camera { Camera }
import ./plane { Sample, twice_area }
import ./raster { Raster }
import ./texture { Texture }

// `openness` is how much of the room's light gets to the point, which is less deep in a fold.
pub data Spot { point: Point, along: F64, openness: F64 = 1.0 }
pub Spot is vector

// The spots go round each ring in turn, from the top ring down.
pub data Surface { columns: Int, spots: List<Spot> }

// `gloss` is the strength of the highlight, and `bloom` that of the glow where a pile is seen edge
// on.
pub data Finish { gloss: F64, bloom: F64 }

// These directions are as the camera sees them.
const key_light = vec3(-0.48, 0.6, 0.64)
const fill_light = vec3(0.8, 0.0, 0.6)
const halfway_to_key = vec3(-0.265, 0.331, 0.906)

const light_inside = 0.8

fn Surface.rows(self) -> Int { @spots.size / @columns }

pub fn Surface.at(self, row: Int, column: Int) -> Spot {
  @spots[row.clamp(0, @rows() - 1) * @columns + column.floor_mod(@columns)]
}

// How a spot looks from outside the tube, and from inside.
type Faces { outside: Sample, inside: Sample }

fn Surface.faces_at(self, row: Int, column: Int, camera: Camera, finish: Finish) -> Faces {
  spot = @at(row, column)
  round = @at(row, column + 1).point - @at(row, column - 1).point
  down = @at(row + 1, column).point - @at(row - 1, column).point
  normal = camera.facing(down.cross(round).normalize_or_zero())
  seen = camera.project(spot.point)
  around = F64(column) / F64(@columns)
  unlit = Sample { x: seen.x, y: seen.y, nearness: seen.z, around, along: spot.along }
  Faces {
    outside: lit(unlit, normal, finish, spot.openness),
    inside: lit(unlit, -normal, finish, light_inside),
  }
}

fn lit(sample: Sample, normal: Point, finish: Finish, openness: F64) -> Sample {
  // The key light wraps a little way round, as it does on cloth.
  key = 0.5 + 0.5 * normal.dot(key_light)
  fill = max(normal.dot(fill_light), 0.0)
  edge_on = 1.0 - normal.z.abs()
  bloom = finish.bloom * edge_on * edge_on
  highlight = finish.gloss * max(normal.dot(halfway_to_key), 0.0).powi(16)
  light = 0.3 + 0.72 * key * key + 0.1 * fill + 0.4 * bloom + 0.2 * highlight
  shine = max(0.3 * highlight + 0.14 * bloom, 0.0) * openness
  Sample { ..sample, light: min(light * openness, 0.99 - shine), shine }
}

pub fn Surface.draw(self, edit raster: Raster, camera: Camera, finish: Finish, texture: Texture) {
  // Each ring ends with its first spot again, where `around` is 1.
  var upper = List<Faces>()
  for row in 0..@rows() {
    lower = List.filled_by(@columns + 1, column => @faces_at(row, column, camera, finish))
    for next in 1..upper.size {
      draw_triangle(edit raster, upper[next - 1], upper[next], lower[next], texture)
      draw_triangle(edit raster, upper[next - 1], lower[next], lower[next - 1], texture)
    }

    upper = lower
  }
}

fn draw_triangle(edit raster: Raster, a: Faces, b: Faces, c: Faces, texture: Texture) {
  if twice_area(a.outside, b.outside, c.outside) > 0.0 {
    raster.fill(a.outside, b.outside, c.outside, texture)
  } else {
    raster.fill(a.inside, b.inside, c.inside, texture)
  }
}

// A blank raster that's just large enough for these surfaces.
pub fn raster_for(surfaces: [Surface], camera: Camera) -> Raster {
  var low = Point.zero(), high = Point.zero()
  for surface in surfaces {
    for spot in surface.spots {
      seen = camera.project(spot.point)
      (low, high) = (low.min(seen), high.max(seen))
    }
  }

  (left, top) = (low.x.floor().to_int_clamped(), low.y.floor().to_int_clamped())
  Raster(left, top, high.x.to_int_clamped() + 1 - left, high.y.to_int_clamped() + 1 - top)
}
