// Paints one frame of the stage.
import browser
import ../picture/camera { Camera }
import ../picture/framing { Framing }
import ../picture/raster { Sprite }
import ../twirler { Twirler }
import ./scenery { Pen }

// Pixels that are put straight on the stage would wipe out what's behind them, so each sprite goes
// by way of `scratch`.
pub type Easel { pen: Pen, scratch: OffscreenCanvas }

pub fn Easel.on(canvas: HTMLCanvasElement) -> Easel? {
  Easel { pen: try canvas.get_context("2d"), scratch: OffscreenCanvas(1, 1) }
}

pub fn Easel.wipe(self, framing: Framing) {
  density = min(window.device_pixel_ratio, 2.0)
  canvas = @pen.canvas
  canvas.width = (framing.width * density).round().to_int_clamped(1, 8192)
  canvas.height = (framing.height * density).round().to_int_clamped(1, 8192)
  @pen.scale(density, density)
}

// `sharpness` is how many of the sprite's pixels there are to each CSS pixel.
pub fn Easel.paint(
  self,
  framing: Framing,
  lane: Int,
  twirler: Twirler,
  angle: F64,
  sharpness: F64,
) {
  camera = framing.camera()
  (x, y) = framing.origin(lane)
  @pen.save()
  @pen.translate(x, y)
  scenery.draw_spotlight(@pen, camera)
  scenery.draw_turntable(@pen, camera, angle)
  scenery.draw_shadow(@pen, camera, twirler.hem())
  @stamp(twirler.picture(Camera { ..camera, scale: sharpness * camera.scale }), sharpness)
  @pen.restore()
}

fn Easel.stamp(self, sprite: Sprite, sharpness: F64) {
  scratch = @scratch
  scratch.width = sprite.width
  scratch.height = sprite.height
  scratch_pen = scratch.get_context("2d") else return
  scratch_pen.put_image_data(ImageData(sprite.bytes, sprite.width), 0, 0)
  @pen.save()
  @pen.scale(1.0 / sharpness, 1.0 / sharpness)
  @pen.draw_image(scratch, sprite.left, sprite.top)
  @pen.restore()
}
