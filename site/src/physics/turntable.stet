// The motion of the stand. Angles are in radians, and speeds are in radians a second.
import math { tau }

// Everything moves in ticks of this many seconds, whatever the screen's frame rate.
pub const tick = 1.0 / 600.0

pub const top_speed = 2.0 * tau

// This is in meters.
pub const turntable_radius = 0.3

const still_speed = 0.05

// A hand that's still for less than these 0.4 seconds may be only lingering as it turns back.
const ticks_to_stop = 240

const flick_speed = 10.0

const motor_push = 16.0
const hand_push = 120.0
const brake_push = 90.0

pub type Drive =
  | coast
  | flick(speed: F64)  // Gets up to this speed, and then coasts.
  | motor(speed: F64)
  | press             // Stops dead under a hand that hasn't moved yet.
  | hand(angle: F64)  // Follows a hand that has moved.
  | brake

pub data Turntable {
  angle: F64 = 0.0,
  speed: F64 = 0.0,
  drive: Drive = :coast,
  held_ticks: Int = 0,  // Since it was last grabbed or dragged, in ticks of real time.
}

pub fn Turntable.is_still(self) -> Bool { @speed.abs() < still_speed }

// A stand that's being turned back is still for a moment, but it isn't at rest.
pub fn Turntable.is_at_rest(self) -> Bool {
  may_turn_back = @drive is :press | :hand(_) and @held_ticks < ticks_to_stop
  @is_still() and @wanted_speed().abs() < still_speed and not may_turn_back
}

fn Turntable.wanted_speed(self) -> F64 {
  match @drive {
    :coast | :press | :brake => 0.0
    :flick(speed) | :motor(speed) => speed
    :hand(angle) => (angle - @angle) * 14.0
  }
}

// Which way the stand is to turn, as 1 or -1. While it's being turned back, that isn't yet the way
// that it's going. One that's left standing still is to go forward.
fn Turntable.way(self) -> F64 {
  heading = match @drive {
    :flick(speed) | :motor(speed) if speed.abs() >= still_speed => speed
    else => @speed
  }

  if heading <= -still_speed { -1.0 } else { 1.0 }
}

pub fn Turntable.motor_at(self, speed: F64) -> Drive {
  // Choosing a speed never changes which way the stand is to turn. That's the way that a flick or
  // the motor is taking it, however it's turning just now, or else the way that it's coasting.
  spec forward = result == :motor(speed)
  spec backward = result == :motor(-speed)
  claim if speed > 0.0 and @drive is :flick(aim) | :motor(aim) and aim.abs() >= still_speed {
    if aim > 0.0 { forward } else { backward }
  }

  claim if speed > 0.0 and @drive == :coast and not @is_still() {
    if @speed < 0.0 { backward } else { forward }
  }

  :motor(@way() * speed)
}

// A flick adds to whatever spin there is already, unless that spin is being turned back.
pub fn Turntable.flicked(self) -> Drive {
  :flick(@way() * (max(@way() * @speed, 0.0) + flick_speed))
}

pub fn Turntable.reversed(self) -> Drive {
  if @drive is :motor(speed) { :motor(-speed) } else { :flick(-@way() * flick_speed) }
}

// What would carry on this spin after an interruption.
pub fn Turntable.resumed(self) -> Drive {
  if @drive is :flick(_) | :motor(_) { @drive } else { :flick(@speed) }
}

pub fn Turntable.grab(edit self) { (@drive, @held_ticks) = (:press, 0) }

// Moves the hand that has grabbed it.
pub fn Turntable.drag(edit self, radians: F64) {
  if radians == 0.0 { return }

  // At first the stand slips a little in the hand, or it would be jerked backward.
  from = if @drive is :hand(angle) { angle } else { @angle + @speed / 14.0 }
  (@drive, @held_ticks) = (:hand(from + radians), 0)
}

// In slow motion, a tick takes `slowdown` times as long, but a hand is as quick as ever.
pub fn Turntable.advance(edit self, slowdown: Int = 1) {
  match @drive {
    :coast => @approach(0.7 + 0.1 * @speed.abs())
    :flick(_) => if @approach(2.0 * motor_push) { @drive = :coast }
    :motor(_) => @approach(motor_push)
    :hand(_) => @approach(hand_push)
    :press | :brake => @approach(brake_push)
  }

  @angle += @speed * tick
  @held_ticks += slowdown
}

// Changes speed by as much as `push` allows in one tick, and says whether that was enough.
fn Turntable.approach(edit self, push: F64) -> ignorable Bool {
  wanted = @wanted_speed().clamp(-top_speed, top_speed)
  @speed = wanted.clamp(@speed - push * tick, @speed + push * tick)
  @speed == wanted
}
