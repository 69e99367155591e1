// The canvas, and the loop that moves and draws the skirts on it.
import browser
import ../physics/turntable { tick }
import ../picture/framing { Framing }
import ../rules/pattern { draft }
import ../rules/reach { widest_mm }
import ./choices { Choices }
import ./easel { Easel }
import ./pace { Pace }
import ./results
import ./spin
import ./troupe { Troupe }
import ./wardrobe

// `tilt` is how far down the viewer looks, in radians.
table Seat | label: Str | tilt: F64 {
  front    | "Front"    | 0.26
  balcony  | "Balcony"  | 0.7
  overhead | "Overhead" | 1.5
}

var seat = Seat.front

live reach = F64(wardrobe.shown.map(skirt => widest_mm(draft(skirt.fitted))).max() else 0) / 2000.0

pub view Stage() {
  <div class="stage">
    <canvas
      role="img"
      aria-label="Skirts on dress forms, which spin when they're dragged"
      class.held={spin.is_held}
      on.pointerdown={spin.grab(event)}
      on.pointermove={spin.drag(event)}
      on.pointerup={spin.let_go(event)}
      on.pointercancel={spin.cancel_grab(event)}
      on.mount={await perform(element)}
    ></canvas>
    <p class="note speed">"Stand’s speed " <span>"{spin.rpm} rpm"</span></p>
    if results.has_outlines {
      <p class="note legend">
        "The outline is a skirt’s widest flare."
        if wardrobe.is_comparing { " Dashes show the other’s." }
      </p>
    }
  </div>
}

pub view SeatPicker() {
  <Choices
    class="segmented"
    role="group"
    aria-label="Watch from"
    items={Seat.all}
    chosen={@seat}
    on.choose={@seat = value}
  >
    view face(choice) { {choice.label} }
  </Choices>
}

fn perform(canvas: HTMLCanvasElement) {
  easel = Easel.on(canvas) else return
  var troupe = Troupe(), framing = framing_for(canvas), pace = Pace()
  if not Window.matches_media("(prefers-reduced-motion: reduce)") { spin.flick() }

  var last_frame = await Window.next_frame()
  loop {
    // A hidden tab gets no frames, and the skirts don't try to catch up afterward.
    now = await Window.next_frame()
    seconds = min(now - last_frame, 100.0) / 1000.0
    last_frame = now

    if troupe.update(wardrobe.shown, results.clearings, spin.stand) { pace.wake() }
    motion = spin.advance(seconds)
    if spin.stand.speed != 0.0 { pace.wake() }
    is_moving = not pace.is_resting()
    if is_moving {
      troupe.follow(motion)
      results.publish(troupe.skirts, troupe.twirlers.map(twirler => twirler.report()))
    }

    pace.count_frame(seconds, F64(motion.size) * tick)
    before = framing
    framing = before.eased_toward(framing_for(canvas), seconds)
    if is_moving or framing != before {
      easel.paint(framing, troupe, spin.stand.angle, pace.next_sharpness())
    }
  }
}

fn framing_for(canvas: HTMLCanvasElement) -> Framing {
  Framing {
    width: F64(canvas.client_width),
    height: F64(canvas.client_height),
    places: wardrobe.shown.size,
    reach: @reach,
    tilt: @seat.tilt,
    size: wardrobe.size,
  }
}
