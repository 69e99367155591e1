// Draws what's round a skirt. Each function here has the pen's origin at the form's waist, and
// `floor_height` is that of the turntable's top.
import browser
import math { tau }
import vectors { vec3 }
import ../physics/form { Point, turn_by, turned }
import ../physics/turntable { turntable_radius }
import ../picture/camera { Camera }

pub type Pen = CanvasRenderingContext2D

pub fn draw_spotlight(pen: Pen, camera: Camera, floor_height: F64) {
  radius = 0.95 * camera.scale
  glow = pen.create_radial_gradient(0, 0, 0, 0, 0, radius)
  glow.add_color_stop(0, "rgb(255 222 180 / 0.36)")
  glow.add_color_stop(0.6, "rgb(255 205 170 / 0.16)")
  glow.add_color_stop(1, "rgb(255 205 170 / 0)")
  pen.save()
  pen.translate(0, camera.project(vec3(0.0, floor_height - 0.04, 0.0)).y)
  pen.scale(1, camera.tilt.y)

  // From above, the pool of light fills the whole picture, so it's dimmed.
  pen.global_alpha = camera.tilt.x.powi(3)
  pen.fill_style = glow
  pen.fill_rect(-radius, -radius, 2.0 * radius, 2.0 * radius)
  pen.restore()
}

// Brass studs round the rim show how fast the turntable is going.
pub fn draw_turntable(pen: Pen, camera: Camera, floor_height: F64, angle: F64) {
  pen.fill_style = "#3d2619"
  for layer in 1..=4 {
    fill_disk(pen, camera, vec3(0.0, floor_height - 0.01 * F64(layer), 0.0), turntable_radius)
  }

  pen.fill_style = "#7d5334"
  fill_disk(pen, camera, vec3(0.0, floor_height, 0.0), turntable_radius)
  pen.fill_style = "#f0cb84"
  for stud in 0..8 {
    turn = turn_by(angle + tau * F64(stud) / 8.0)
    fill_disk(pen, camera, turned(vec3(0.0, floor_height, turntable_radius - 0.04), turn), 0.014)
  }
}

fn fill_disk(pen: Pen, camera: Camera, center: Point, radius: F64) {
  seen = camera.project(center)
  pen.begin_path()
  pen.ellipse(
    seen.x,
    seen.y,
    radius * camera.scale,
    radius * camera.scale * camera.tilt.y,
    0,
    0,
    tau,
  )
  pen.fill()
}

// A few faint copies of the hem, each a little smaller, make a shadow with a soft edge.
pub fn draw_shadow(pen: Pen, camera: Camera, floor_height: F64, hem: [Point]) {
  pen.fill_style = "rgb(16 9 20 / 0.13)"
  for size in [1.0, 0.95, 0.9] {
    trace_path(pen, camera, hem.map(point => vec3(point.x * size, floor_height, point.z * size)))
    pen.fill()
  }
}

pub fn trace_path(pen: Pen, camera: Camera, points: [Point]) {
  pen.begin_path()
  for point in points {
    seen = camera.project(point)
    pen.line_to(seen.x, seen.y)
  }
}
