// The pace that the viewer has chosen, and how real time becomes the world's ticks.
import ../world/clock
import ./state

pub table Pace | label: Str     | speed: F64 {
  paused       | "Pause"        | 0.0
  normal       | "Play"         | 1.0
  fast         | "Fast forward" | 4.0
}

pub var pace: Pace = if Window.matches_media("(prefers-reduced-motion: reduce)") {
  :paused
} else {
  :normal
}

// The part of the next tick that has gone by.
var progress = 0.0

pub fn time() -> F32 { F32(F64(state.world.tick) + @progress) }

pub fn set_pace(chosen: Pace) { @pace = chosen }

// Lets a frame's milliseconds go by, at `speed` times the pace.
pub fn advance(milliseconds: F64, speed: F64) {
  // A hidden tab gets no frames, so the gap is limited.
  @progress += min(milliseconds, 250.0) / 1000.0 * clock.ticks_per_second * (@pace.speed * speed)
}

// Returns false if no whole tick is due.
pub fn take_tick() -> Bool {
  if @progress < 1.0 { return false }
  @progress -= 1.0
  true
}

// Pauses at this very tick, and leaves the rest of the frame's ticks undone.
pub fn halt() {
  @pace = :paused
  @progress = 0.0
}
