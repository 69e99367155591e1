// Works out how fast a hand was moving when it let go.

// A hand that has paused for this long has no speed left.
const memory_ms = 100.0

type Touch { x: F64, ms: F64 }

pub type Swipe { touches: List<Touch> }
  claim @touches.size > 0

pub fn Swipe.new(x: F64, ms: F64) -> Swipe { Swipe { touches: [Touch { x, ms }] } }

// Returns how far the hand has moved since it was last seen.
pub fn Swipe.move_to(edit self, x: F64, ms: F64) -> F64 {
  moved = x - @touches[@touches.size - 1].x
  while @touches.size > 1 and ms - @touches[0].ms > memory_ms { _ = @touches.remove(0) }
  @touches.push(Touch { x, ms })
  moved
}

// In pixels a second.
pub fn Swipe.speed_at(self, ms: F64) -> F64 {
  (first, last) = (@touches[0], @touches[@touches.size - 1])
  if ms - last.ms > memory_ms { return 0.0 }
  1000.0 * (last.x - first.x) / (ms - first.ms).clamp(16.0, 2.0 * memory_ms)
}
