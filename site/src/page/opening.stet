// How things stand when the page opens. It's late in the seventh night, when there are flocks all
// the way south, and one of them has spent the dusk on top of the magnet.
import shading { vec2 }
import ../world/clock
import ../world/migration { Migration }
import ../world/tricks { Magnet, Tricks }

const opening_tick = 6 * clock.ticks_per_day + 160
pub const opening_tricks = Tricks { magnet: Magnet { at: vec2(630, 600), turn: 120 } }

// The page first follows the bird that's nearest to this place, which the magnet has misled.
pub const opening_focus = vec2(665, 670)

pub fn opening_world() -> Migration {
  var fresh = Migration(has_weather: true)
  for tick in 0..opening_tick { fresh.step(tricks_before_opening(clock.day_of(tick))) }
  fresh
}

// An earlier flock was tricked too, so that there's a fan on the map that's recovering.
table tricks_before_opening(day: Int) -> Tricks {
  5    => Tricks { magnet: Magnet { at: vec2(1130, 180), turn: -120 } }
  6    => opening_tricks
  else => Tricks {}
}
