// The canvas, and the loop that moves and draws the skirts on it.
import browser
import ../physics/turntable { Turntable }
import ../picture/camera { Camera }
import ../picture/framing { Framing }
import ../picture/raster { Sprite }
import ../rules/presets { Preset }
import ../twirler
import ./scenery { Pen }

pub view Stage() {
  <canvas
    role="img"
    aria-label="A skirt on a dress form"
    on.mount={await perform(element)}
  ></canvas>
}

fn perform(canvas: HTMLCanvasElement) {
  pen = canvas.get_context("2d") else return
  scratch = OffscreenCanvas(1, 1)
  outfit = Preset.flamenco.outfit()
  var stand = Turntable { drive: :motor(8.0) }
  var skirt = twirler.dress(outfit, stand)
  loop {
    _ = await Window.next_frame()
    skirt.follow(List.filled_by(10, _ => {
      stand.advance()
      stand
    }))

    canvas.width = canvas.client_width
    canvas.height = canvas.client_height
    framing = Framing {
      width: F64(canvas.width),
      height: F64(canvas.height),
      lanes: 1,
      reach: 0.9,
      tilt: 0.3,
    }

    camera = framing.camera()
    (x, y) = framing.origin(0)
    pen.translate(x, y)
    scenery.draw_spotlight(pen, camera)
    scenery.draw_turntable(pen, camera, stand.angle)
    scenery.draw_shadow(pen, camera, skirt.hem())
    stamp(pen, scratch, skirt.picture(Camera { ..camera, scale: 2.0 * camera.scale }), 2.0)
  }
}

// Pixels that are put straight on the stage would wipe out what's behind them.
fn stamp(pen: Pen, scratch: OffscreenCanvas, sprite: Sprite, sharpness: F64) {
  scratch.width = sprite.width
  scratch.height = sprite.height
  scratch_pen = scratch.get_context("2d") else return
  scratch_pen.put_image_data(ImageData(sprite.bytes, sprite.width), 0, 0)
  pen.save()
  pen.scale(1.0 / sharpness, 1.0 / sharpness)
  pen.draw_image(scratch, sprite.left, sprite.top)
  pen.restore()
}
