// The world that the page shows, and how it's moved on.
import ../world/clock
import ../world/migration { Migration }
import ../world/tricks { Tricks }

// The page opens in the middle of the seventh night, when there are flocks all the way south.
pub const opening_tick = 6 * clock.ticks_per_day + 135

pub var world = warmed_up()
pub var tricks = Tricks {}

// The part of the next tick that has gone by.
var progress = 0.0

fn warmed_up() -> Migration {
  var fresh = Migration(has_weather: true)
  for _ in 0..opening_tick { fresh.step(Tricks {}) }
  fresh
}

pub fn time() -> F32 { F32(F64(@world.tick) + @progress) }

pub fn advance(seconds: F64) {
  @progress += seconds * clock.ticks_per_second
  while @progress >= 1.0 {
    @world.step(@tricks)
    @progress -= 1.0
  }
}
