// The light at one moment of the day, which colors both the map and the sky.
import math { tau }
import shading { Rgb, Vec2, direction, modulo, rgb, smoothstep, vec2 }
import ../world/clock
import ../world/tricks { Tricks }

pub const sunset_glow = rgb(1, 0.36, 0.09)
const dawn_glow = rgb(0.7, 0.36, 0.42)
const quarter_turn: F32 = tau / 4

// `time` is in ticks, `sun` points across the map toward the sun, and `stars_turn` is in radians.
// The rest run from 0.0 to 1.0.
pub data Light {
  time: F32,
  day: F32,
  dusk: F32,
  dawn: F32,
  starlight: F32,
  sun: Vec2,
  stars_turn: F32,
}

pub fn Light.at(time: F32, tricks: Tricks) -> Light {
  hour = modulo(time, clock.ticks_per_day)
  dusk = swell(hour, clock.dusk_begins - 12, clock.night_begins + 4)
  dawn = swell(hour, clock.dawn_begins - 4, clock.ticks_per_day + 8)
    + swell(hour + clock.ticks_per_day, clock.dawn_begins - 4, clock.ticks_per_day + 8)
  day = smoothstep(clock.dusk_begins + 14, clock.dusk_begins - 16, hour)
    + smoothstep(clock.dawn_begins + 6, clock.ticks_per_day, hour)
  starlight = swell(hour, clock.dusk_begins - 4, clock.dawn_begins + 6)

  // By day the sun swings from the east, through the south, to wherever it's been told to set.
  west = F32(tricks.sunset).to_radians() + quarter_turn
  progress = if hour < 120 { smoothstep(0, clock.dusk_begins, hour) } else { 0 }
  sun = heading(-quarter_turn + (west + quarter_turn) * progress)
  Light { time, day, dusk, dawn, starlight, sun, stars_turn: F32(tricks.stars).to_radians() }
}

// Rises to 1.0 soon after `from`, and is back to 0.0 by `to`.
fn swell(time: F32, from: F32, to: F32) -> F32 {
  smoothstep(from, from + 14, time) * smoothstep(to, to - 14, time)
}

// The way across the map that's this many radians clockwise from south.
pub fn heading(radians: F32) -> Vec2 { vec2(0, 1).rotate(direction(radians)) }

// The color that a low sun gives to whatever faces it.
pub fn Light.glow(self) -> Rgb { sunset_glow * @dusk + dawn_glow * (@dawn * 0.6) }

pub fn Light.ambient(self) -> Rgb { rgb(0.09, 0.145, 0.29).mix(rgb(0.24, 0.33, 0.46), @day) }
