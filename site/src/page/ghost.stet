// Draws the outline that a skirt leaves in the air. The pen's origin is at the form's waist.
import browser
import ../physics/form { Point }
import ../physics/record { Outline }
import ../picture/camera { Camera }
import ../picture/texture { color_of }
import ../rules/outfit { Dye }
import ./scenery { Pen }

// The far half is drawn before the skirt, and the near half after it.
pub type Half = far | near

pub data Ghost { outline: Outline, dye: Dye, strength: F64 }

// A rival is the other skirt's outline, which is drawn as just a dashed rim.
pub fn Ghost.draw(self, pen: Pen, camera: Camera, half: Half, is_rival: Bool = false) {
  start = @outline.rim.first() else return
  pale = color_of(@dye.main).mix(color_of(0xffffff), 0.45)
  pen.save()
  pen.stroke_style = "rgb({pale.x} {pale.y} {pale.z})"
  pen.line_join = :round
  if is_rival {
    pen.set_line_dash([3.0, 5.0])
  } else {
    pen.global_alpha = 0.22 * @strength
    for rib in @outline.ribs { stroke_half(pen, camera, rib, half) }
  }

  pen.global_alpha = @strength * if is_rival { 0.6 } else { 1.0 }
  pen.line_width = if is_rival { 1.2 } else { 1.8 }
  stroke_half(pen, camera, @outline.rim + [start], half)
  pen.restore()
}

fn stroke_half(pen: Pen, camera: Camera, line: [Point], half: Half) {
  pen.begin_path()
  for point in line {
    seen = camera.project(point)
    is_in_half = (point.z > 0.0) == (half == :near)
    if is_in_half { pen.line_to(seen.x, seen.y) } else { pen.move_to(seen.x, seen.y) }
  }

  pen.stroke()
}
