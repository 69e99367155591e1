// Paints one frame of the stage.
import browser
import ../physics/form { floor_height }
import ../picture/camera { Camera }
import ../picture/framing { Framing }
import ../picture/raster { Sprite }
import ./ghost { Ghost }
import ./scenery { Pen }
import ./troupe { Troupe }

// Pixels that are put straight on the stage would wipe out what's behind them, so each sprite goes
// by way of `scratch`.
pub type Easel { pen: Pen, scratch: OffscreenCanvas }

pub fn Easel.on(canvas: HTMLCanvasElement) -> Easel? {
  Easel { pen: try canvas.get_context("2d"), scratch: OffscreenCanvas(1, 1) }
}

fn Easel.wipe(self, framing: Framing) {
  density = min(window.device_pixel_ratio, 2.0)
  canvas = @pen.canvas
  canvas.width = (framing.width * density).round().to_int_clamped(1, 8192)
  canvas.height = (framing.height * density).round().to_int_clamped(1, 8192)
  @pen.scale(density, density)
}

// `sharpness` is how many of the sprite's pixels there are to each CSS pixel.
pub fn Easel.paint(self, framing: Framing, troupe: Troupe, angle: F64, sharpness: F64) {
  @wipe(framing)
  camera = framing.camera()
  floor = floor_height(framing.size)
  ghosts = List.filled_by(troupe.twirlers.size, place => ghost_of(troupe, place))
  for place, twirler in troupe.twirlers {
    (x, y) = framing.origin(place)
    @pen.save()
    @pen.translate(x, y)
    scenery.draw_spotlight(@pen, camera, floor)
    scenery.draw_turntable(@pen, camera, floor, angle)
    scenery.draw_shadow(@pen, camera, floor, twirler.hem())
    for owner, ghost in ghosts { ghost.draw(@pen, camera, :far, is_rival: owner != place) }
    @stamp(twirler.picture(Camera { ..camera, scale: sharpness * camera.scale }), sharpness)
    for owner, ghost in ghosts { ghost.draw(@pen, camera, :near, is_rival: owner != place) }
    @pen.restore()
  }
}

// An outline is faint while its skirt still fills it, and brightens as the skirt falls away.
fn ghost_of(troupe: Troupe, place: Size) -> Ghost {
  report = troupe.twirlers[place].report()
  fallen = (report.best?.width else 0.0) - report.width
  Ghost {
    outline: troupe.twirlers[place].outline(),
    dye: troupe.skirts[place].coloring.dye,
    strength: if report.manner == :hanging { 1.0 } else { (4.0 * fallen).clamp(0.15, 1.0) },
  }
}

fn Easel.stamp(self, sprite: Sprite, sharpness: F64) {
  scratch = @scratch
  scratch.width = sprite.width
  scratch.height = sprite.height
  scratch_pen = scratch.get_context("2d") else return
  scratch_pen.put_image_data(ImageData(sprite.bytes, sprite.width), 0, 0)
  @pen.save()
  @pen.scale(1.0 / sharpness, 1.0 / sharpness)
  @pen.draw_image(scratch, sprite.left, sprite.top)
  @pen.restore()
}
