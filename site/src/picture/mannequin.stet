// Draws the dress form: a linen body on wooden legs.
import math { tau }
import vectors { vec3 }
import ../physics/form { Form, Slice, Turn, floor_height, height_for, turn_by, turned }
import ../rules/measurements { Measurements }
import ./surface { Finish, Spot, Surface }
import ./texture { Color, Texture, color_of }

pub const finish = Finish { gloss: 0.12, bloom: 0.15 }

const linen = color_of(0xffeed6)
const marking_tape = color_of(0xb59a7e)
const wood = color_of(0xb9804e)

// These heights are on the standard form.
const neck_height = 0.46
const thigh_height = -0.28
const seat_height = -0.3
const bust_height = 0.2

const standard_neck_radius = 0.043

// The cap and the knob on the neck, as (height, radius).
const finial: List<(F64, F64)> = [
  (0.54, 0.0), (0.536, 0.011), (0.527, 0.019), (0.516, 0.021), (0.503, 0.015), (0.493, 0.008),
  (0.483, 0.012), (0.477, 0.036), (0.468, 0.046),
]

pub fn surfaces(form: Form, angle: F64, hem_height: F64) -> List<Surface> {
  turn = turn_by(angle)
  (neck, seat) = (height_for(form.size, neck_height), height_for(form.size, seat_height))
  thickness = form.slice_at(neck).half_width / standard_neck_radius
  cap = finial.map(((height, radius)) => Slice {
    height: height_for(form.size, height),
    half_width: radius * thickness,
    half_depth: radius * thickness,
  })

  legs = slices_between(form, height_for(form.size, thigh_height), floor_height(form.size), 10)
  [
    tube(cap + slices_between(form, neck, seat, 30), turn, none),
    tube(legs, turn, -1.0),
    tube(legs, turn, 1.0),
  ].map(part => shaded(part, hem_height))
}

// Each slice is blended with those near it, to round off the form's corners.
fn slices_between(form: Form, top: F64, bottom: F64, gaps: Size) -> List<Slice> {
  List.filled_by(gaps + 1, step => {
    height = top + (bottom - top) * F64(step) / F64(gaps)
    (above, below) = (form.slice_at(height + 0.012), form.slice_at(height - 0.012))
    Slice {
      height,
      half_width: (above.half_width + below.half_width) / 2.0,
      half_depth: (above.half_depth + below.half_depth) / 2.0,
    }
  })
}

// An oval inside each slice, or for the leg on one `side`, the circle at that end of it.
fn tube(slices: [Slice], turn: Turn, side: F64?) -> Surface {
  columns = if side is none { 32 } else { 16 }
  directions = List.filled_by(columns, column => turn_by(tau * F64(column) / F64(columns)))
  spots = slices.flat_map(slice => directions.map(direction => {
    x = match side {
      some(sign) => sign * (slice.half_width - slice.half_depth) + slice.half_depth * direction.y
      none => slice.half_width * direction.y
    }

    Spot {
      point: turned(vec3(x, slice.height, slice.half_depth * direction.x), turn),
      along: slice.height,
    }
  }))

  Surface { columns, spots }
}

// The form is in the skirt's shade from the waist to a little below the hem.
fn shaded(take surface: Surface, hem_height: F64) -> Surface {
  for edit spot in surface.spots {
    if spot.along < 0.0 {
      spot.openness = (0.45 + 2.0 * (hem_height - spot.along)).clamp(0.45, 1.0)
    }
  }

  surface
}

pub fn covering(size: Measurements) -> Texture {
  var texture = Texture(floor_height(size), 64)
  texture.extend(
    height_for(size, finial[0].0),
    4,
    (across, height) => color_at(size, across, height),
  )
  texture
}

// Tapes mark the body's quarters and its bust line, which shows that it's turning.
fn color_at(size: Measurements, across: F64, height: F64) -> Color? {
  if height > height_for(size, neck_height) or height < height_for(size, thigh_height) {
    return wood
  }

  is_taped = (across - 0.5).abs() > 0.485 or (height - height_for(size, bust_height)).abs() < 0.003
  if is_taped { marking_tape } else { linen }
}
