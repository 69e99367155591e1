import vectors { vec3 }
import ../rules/measurements { standard_size }
import ../rules/samples { extreme_sizes }

test "the form and the widest skirt fit their place, on any screen and from any seat" {
  (width, height) = each((1000.0, 500.0), (360.0, 300.0), (600.0, 900.0))
  reach = each(0.3, 1.06)
  framing = Framing {
    width,
    height,
    places: 2,
    reach,
    tilt: each(0.0, 0.3, 0.7, 1.5),
    size: standard_size,
  }

  (x, y) = framing.origin(1)
  form = [vec3(0.0, 0.54, 0.0), vec3(0.0, -1.12, 0.3)]
  for point in form[..]
      + [vec3(reach, 0.0, 0.0), vec3(-reach, 0.0, -reach), vec3(0.0, -0.3, reach)] {
    seen = framing.camera().project(point)
    expect width / 2.0 < x + seen.x < width and 0.0 < y + seen.y < height
  }
}

test "every size of form fits its place, with its shortest skirt and its longest, at any flare" {
  (width, height) = each((1000.0, 500.0), (360.0, 245.0), (600.0, 900.0))
  tilt = each(0.26, 0.7, 1.0, 1.5)
  for size in extreme_sizes() {
    (waist, floor) = (F64(size.waist_cm) / 628.0, -F64(size.to_floor_cm) / 100.0)
    for length in [0.08, -floor - 0.13] {
      framing = Framing { width, height, places: 2, reach: waist + length, tilt, size }
      (x, y) = framing.origin(1)

      // These are circles round the axis, as (radius, height).
      hems = List.filled_by(11, step => {
        droop = 0.157 * F64(step)
        (waist + length * droop.cos(), -length * droop.sin())
      })

      stand = [(0.0, height_for(size, 0.54)), (0.28, height_for(size, 0.3)), (0.3, floor - 0.04)]
      for (radius, level) in hems + stand {
        for point in [vec3(radius, level, radius), vec3(-radius, level, -radius)] {
          seen = framing.camera().project(point)
          expect width / 2.0 < x + seen.x < width and 0.0 < y + seen.y < height
        }
      }
    }
  }
}
