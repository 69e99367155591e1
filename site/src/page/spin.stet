// The stand, and what the dancer does to it. Both forms turn together, so it's a fair comparison.
import math { tau }
import extra/gestures { Flick, Motion }
import ../physics/turntable { Turntable, tick }

const radians_per_pixel = 0.014
const slow_motion = 4

// This only turns the browser's events into radians. The stand itself knows whether it's held.
type Pointer { id: Int, x: F64, swipe: Flick }

pub var stand = Turntable {}
pub var motor_rpm = 70
pub var is_slow = false
var last_pressed: Pointer? = none
var spare_seconds = 0.0

pub live is_motor_on = @stand.drive is :motor(_)
pub live is_held = @stand.is_held()
pub live rpm = (@stand.speed.abs() * 60.0 / tau).round().to_int_clamped()

// Lets some time pass, and returns the stand as it was after each tick of it.
pub fn advance(seconds: F64) -> List<Turntable> {
  slowdown = if @is_slow { slow_motion } else { 1 }
  var remaining = @spare_seconds + seconds / F64(slowdown)
  var moving = @stand, motion = List<Turntable>()
  while remaining >= tick {
    moving.advance()
    moving.hold_for(slowdown)
    motion.push(moving)
    remaining -= tick
  }

  (@stand, @spare_seconds) = (moving, remaining)
  motion
}

pub fn flick() { @stand.flick() }

pub fn turn_back() { @stand.turn_back() }

pub fn stop_dead() { @stand.stop_dead() }

pub fn toggle_motor() {
  if @is_motor_on { @stand.coast() } else { run_motor(@motor_rpm) }
}

pub fn run_motor(turns_a_minute: Int) {
  @motor_rpm = turns_a_minute
  @stand.run_motor(F64(turns_a_minute) * tau / 60.0)
}

pub fn toggle_slow_motion() { @is_slow = not @is_slow }

pub fn grab(event: PointerEvent) {
  if event.button != 0 { return }
  @stand.grab()
  @last_pressed = Pointer { id: event.id, x: event.x, swipe: Flick() }
}

fn is_from_hand(event: PointerEvent) -> Bool { @is_held and @last_pressed?.id == event.id }

pub fn drag(event: PointerEvent) {
  if is_from_hand(event) and edit @last_pressed is some(pointer) {
    moved = event.x - pointer.x
    pointer.x = event.x
    motion = Motion { x: event.x, y: event.y, dx: moved, pointer_count: 1 }
    pointer.swipe.add(motion, event.time_stamp)
    @stand.drag(moved * radians_per_pixel)
  }
}

pub fn let_go(event: PointerEvent) {
  if is_from_hand(event) and @last_pressed is some(pointer) {
    thrown = pointer.swipe.speed(event.time_stamp)
    @stand.let_go(thrown.map(((pixels_a_ms, _)) => 1000.0 * pixels_a_ms * radians_per_pixel))
  }
}

// The browser cancels a touch when it turns out to be a scroll.
pub fn cancel_grab(event: PointerEvent) {
  if is_from_hand(event) { @stand.cancel_grab() }
}
