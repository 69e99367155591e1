// Decides how much work the next frame can afford, and whether it needs any.

// Every skirt has stopped swinging by this many seconds after its stand.
pub const settling_seconds = 8.0

const sharpest = 2.0

pub type Pace { sharpness: F64 = sharpest, still_seconds: F64 = 0.0 }

pub fn Pace.new() -> Pace { Pace {} }

pub fn Pace.is_resting(self) -> Bool { @still_seconds > settling_seconds }

pub fn Pace.wake(edit self) { @still_seconds = 0.0 }

// A late frame coarsens the picture at once, and frames that are on time slowly sharpen it again.
pub fn Pace.count_frame(edit self, real_seconds: F64, cloth_seconds: F64) {
  if @is_resting() { return }
  @still_seconds += cloth_seconds
  change = if real_seconds > 0.024 { -0.05 } else { 0.001 }
  @sharpness = (@sharpness + change).clamp(1.0, sharpest)
}

pub fn Pace.next_sharpness(self) -> F64 {
  if @is_resting() { sharpest } else { @sharpness }
}
