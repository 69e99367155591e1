// The motion of the stand. Angles are in radians, and speeds are in radians a second.
import math { tau }

// Everything moves in ticks of this many seconds, whatever the screen's frame rate.
pub const tick = 1.0 / 600.0

pub const top_speed = 2.0 * tau

// This is in meters.
pub const turntable_radius = 0.3

const still_speed = 0.05
const flick_speed = 10.0

const motor_push = 16.0
const hand_push = 120.0
const brake_push = 90.0

// A held stand turns at this many radians a second for each radian that it's behind the hand.
const follow_rate = 14.0

// A hand that's still for less than these 0.4 seconds may be only lingering as it turns back.
const ticks_to_stop = 240

pub type Drive =
  | coast
  | flick(speed: F64)  // Gets up to this speed, and then coasts.
  | motor(speed: F64)
  | held(hand: Hand)
  | brake

// All that's known of a hand on the stand. Any other drive takes the hand off.
pub data Hand {
  aim: F64? = none,      // The angle that it's turning the stand to. It only brakes until it moves.
  still_ticks: Int = 0,  // Since it came down or last moved, by the clock.
  interrupted: Drive,    // Carries on the spin that it broke into, if the grab is canceled.
}

pub data Turntable { angle: F64 = 0.0, speed: F64 = 0.0, drive: Drive = :coast }

pub fn Turntable.is_held(self) -> Bool { @drive is :held(_) }

pub fn Turntable.is_still(self) -> Bool { @speed.abs() < still_speed }

// This alone decides what counts as a stop. A stand that's being turned back is still for a moment,
// but it isn't at rest.
pub fn Turntable.is_at_rest(self) -> Bool {
  may_turn_back = @drive is :held(hand) and hand.still_ticks < ticks_to_stop
  @is_still() and @wanted_speed().abs() < still_speed and not may_turn_back
}

fn Turntable.wanted_speed(self) -> F64 {
  match @drive {
    :coast | :brake => 0.0
    :flick(speed) | :motor(speed) => speed
    :held(hand) => if hand.aim is some(aim) { (aim - @angle) * follow_rate } else { 0.0 }
  }
}

// Which way the stand is to turn, as 1 or -1. While it's being turned back, that isn't yet the way
// that it's going. One that's left standing still is to go forward.
fn Turntable.way(self) -> F64 {
  heading = match @drive {
    :flick(speed) | :motor(speed) if speed.abs() >= still_speed => speed
    else => @speed
  }

  if heading <= -still_speed { -1.0 } else { 1.0 }
}

pub fn Turntable.run_motor(edit self, speed: F64) {
  // Choosing a speed never changes which way the stand is to turn. That's the way that a flick or
  // the motor is taking it, however it's turning just now, or else the way that it's coasting.
  claim if speed > 0.0 and old @drive is :flick(aim) | :motor(aim) and aim.abs() >= still_speed {
    if aim > 0.0 { @drive == :motor(speed) } else { @drive == :motor(-speed) }
  }

  claim if speed > 0.0 and old @drive == :coast and not (old self).is_still() {
    if old @speed < 0.0 { @drive == :motor(-speed) } else { @drive == :motor(speed) }
  }

  @drive = :motor(@way() * speed)
}

pub fn Turntable.coast(edit self) { @drive = :coast }

pub fn Turntable.stop_dead(edit self) { @drive = :brake }

// A flick adds to whatever spin there is already, unless that spin is being turned back.
pub fn Turntable.flick(edit self) {
  @drive = :flick(@way() * (max(@way() * @speed, 0.0) + flick_speed))
}

pub fn Turntable.turn_back(edit self) {
  @drive = if @drive is :motor(speed) { :motor(-speed) } else { :flick(-@way() * flick_speed) }
}

pub fn Turntable.grab(edit self) {
  interrupted: Drive = if @drive is :flick(_) | :motor(_) { @drive } else { :flick(@speed) }
  @drive = :held(Hand { interrupted })
}

// Moves the hand, if there's one on the stand.
pub fn Turntable.drag(edit self, radians: F64) {
  if radians == 0.0 { return }

  // At first the stand slips in the hand, by just enough to keep its speed, or it would be jerked
  // backward.
  slipped = @angle + @speed / follow_rate
  if edit @drive is :held(hand) {
    hand.aim = (hand.aim else slipped) + radians
    hand.still_ticks = 0
  }
}

// Tells the hand, if there's one on the stand, that time has passed. This is apart from `advance`
// because a hand goes by the clock, however slowly the stand's own time is running.
pub fn Turntable.hold_for(edit self, clock_ticks: Int) {
  if edit @drive is :held(hand) { hand.still_ticks += clock_ticks }
}

// `speed` is none if the hand wasn't moving as it let go.
pub fn Turntable.let_go(edit self, speed: F64?) {
  @drive = if speed is some(thrown) { :flick(thrown) } else { :brake }
}

pub fn Turntable.cancel_grab(edit self) {
  if @drive is :held(hand) { @drive = hand.interrupted }
}

pub fn Turntable.advance(edit self) {
  match @drive {
    :coast => @approach(0.7 + 0.1 * @speed.abs())
    :flick(_) => if @approach(2.0 * motor_push) { @drive = :coast }
    :motor(_) => @approach(motor_push)
    :held(hand) if hand.aim is not none => @approach(hand_push)
    :held(_) | :brake => @approach(brake_push)
  }

  @angle += @speed * tick
}

// Changes speed by as much as `push` allows in one tick, and says whether that was enough.
fn Turntable.approach(edit self, push: F64) -> ignorable Bool {
  wanted = @wanted_speed().clamp(-top_speed, top_speed)
  @speed = wanted.clamp(@speed - push * tick, @speed + push * tick)
  @speed == wanted
}
