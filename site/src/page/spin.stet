// The stand, and what the dancer does to it. Both forms turn together, so it's a fair comparison.
import math { tau }
import extra/gestures { Flick, Motion }
import ../physics/turntable { Drive, Turntable, tick }

const radians_per_pixel = 0.014
const slow_motion = 4

// `if_canceled` carries on the spin that the hand interrupted.
type Grip { pointer: Int, x: F64, swipe: Flick, if_canceled: Drive }

pub var stand = Turntable {}
pub var motor_rpm = 70
pub var is_slow = false
var grip: Grip? = none
var spare_seconds = 0.0

pub live is_motor_on = @stand.drive is :motor(_)
pub live is_held = @grip is not none
pub live rpm = (@stand.speed.abs() * 60.0 / tau).round().to_int_clamped()

// Lets some time pass, and returns the stand as it was after each tick of it.
pub fn advance(seconds: F64) -> List<Turntable> {
  slowdown = if @is_slow { slow_motion } else { 1 }
  var remaining = @spare_seconds + seconds / F64(slowdown)
  var moving = @stand, motion = List<Turntable>()
  while remaining >= tick {
    moving.advance(slowdown: slowdown)
    motion.push(moving)
    remaining -= tick
  }

  (@stand, @spare_seconds) = (moving, remaining)
  motion
}

fn drive(how: Drive) {
  @grip = none
  @stand.drive = how
}

pub fn flick() { drive(@stand.flicked()) }

pub fn turn_back() { drive(@stand.reversed()) }

pub fn stop_dead() { drive(:brake) }

pub fn toggle_motor() {
  if @is_motor_on { drive(:coast) } else { run_motor(@motor_rpm) }
}

pub fn run_motor(turns_a_minute: Int) {
  @motor_rpm = turns_a_minute
  drive(@stand.motor_at(F64(turns_a_minute) * tau / 60.0))
}

pub fn toggle_slow_motion() { @is_slow = not @is_slow }

pub fn grab(event: PointerEvent) {
  if event.button != 0 { return }
  if_canceled = @stand.resumed()
  @stand.grab()
  @grip = Grip { pointer: event.id, x: event.x, swipe: Flick(), if_canceled }
}

pub fn drag(event: PointerEvent) {
  if edit @grip is some(held) and held.pointer == event.id {
    moved = event.x - held.x
    held.x = event.x
    held.swipe.add(Motion { x: event.x, y: event.y, dx: moved, pointer_count: 1 }, event.time_stamp)
    @stand.drag(moved * radians_per_pixel)
  }
}

pub fn let_go(event: PointerEvent) {
  if @grip is some(held) and held.pointer == event.id {
    match held.swipe.speed(event.time_stamp) {
      some((pixels_a_ms, _)) => drive(:flick(1000.0 * pixels_a_ms * radians_per_pixel))
      none => drive(:brake)
    }
  }
}

// The browser cancels a touch when it turns out to be a scroll.
pub fn cancel_grab(event: PointerEvent) {
  if @grip is some(held) and held.pointer == event.id { drive(copy held.if_canceled) }
}
