// The sky over one bird, laid out like the map, with north at the top. The horizon is the circle of
// radius 1.0, and places are measured from the zenith.
import shading { Rgb, Vec2, direction, exp, floor, random, rgb, saturate, sin, smoothstep, vec2 }
import ../world/continent { roughness }
import ./light { Light }

pub const pole_star = vec2(0, -0.66)

// The Plough, from the tip of its handle. The last two stars point at the pole.
const plough: [Vec2; _] = [
  vec2(-0.74, 0.16),
  vec2(-0.7, 0),
  vec2(-0.61, -0.08),
  vec2(-0.51, -0.16),
  vec2(-0.56, -0.27),
  vec2(-0.44, -0.39),
  vec2(-0.34, -0.46),
]

// `sunset` points to where the sun sets.
pub fn color_at(at: Vec2, light: Light, sunset: Vec2, pixel: F32) -> Rgb {
  low = at.length_squared()
  night = rgb(0.003, 0.006, 0.022).mix(rgb(0.008, 0.016, 0.055), low)
  day = rgb(0.025, 0.07, 0.19).mix(rgb(0.1, 0.17, 0.27), low * low)

  // The stars never quite go out, so that the viewer can turn them by day.
  shine = starlight(at.rotate(direction(-light.stars_turn)), light.time, pixel)
    * (0.14 + light.starlight * 0.86)
  night.mix(day, light.day)
    + shine
    + afterglow(at, sunset) * light.dusk
    + afterglow(at, vec2(1, 0)) * rgb(0.5, 0.7, 2) * (light.dawn * 0.6)
}

fn afterglow(at: Vec2, sun: Vec2) -> Rgb {
  from_sun = (at - sun).length()
  along_horizon = smoothstep(0.35, 1, at.length()).powi(2)
  rgb(1.5, 0.42, 0.05) * (exp(-from_sun * 2.6) * (0.3 + along_horizon))
    + rgb(0.16, 0.035, 0.14) * exp(-from_sun * 1.6)
}

fn starlight(at: Vec2, time: F32, pixel: F32) -> Rgb {
  across_galaxy = at.dot(vec2(0.86, -0.5)) - 0.3 + roughness(at * 2.2) * 0.3
  galaxy = exp(-across_galaxy * across_galaxy * 22) * saturate(0.5 + roughness(at * 7) * 1.6)
  points = scatter(at * 7, time, pixel * 7) * 0.9
    + scatter(at * 19, time, pixel * 19) * (0.025 + galaxy * 0.3)
  rgb(0.035, 0.035, 0.085) * galaxy + rgb(0.75, 0.82, 1) * (points + constellation(at, pixel))
}

// One star in each square of a grid, kept clear of its edges. Most are faint.
pub fn scatter(at: Vec2, time: F32, pixel: F32) -> F32 {
  square = at.map(floor)
  seed = (square.x * 3 + square.y * 3000).to_int_clamped(-9_000_000, 9_000_000)
  star = square + vec2(0.15, 0.15) + vec2(random(seed), random(seed + 1)) * 0.7
  size = random(seed + 2)
  twinkle = 0.8 + sin(time * 0.3 + size * 400) * 0.2
  exp(-(at - star).length_squared() / (pixel * pixel * (0.5 + size))) * size.powi(4) * twinkle
}

fn constellation(at: Vec2, pixel: F32) -> F32 {
  from_pole = (at - pole_star).abs()
  spikes = exp(-min(from_pole.x, from_pole.y) / (pixel * 0.6) - from_pole.length() * 42)
  var sum = exp(-from_pole.length_squared() * 4500) * 3 + spikes * 1.6
  for star in plough { sum += exp(-(at - star).length_squared() * 11_000) * 1.6 }
  for k in 1..plough.size {
    sum += smoothstep(pixel, 0, distance_to_line(at, plough[k - 1], plough[k])) * 0.1
  }

  sum
}

fn distance_to_line(at: Vec2, from: Vec2, to: Vec2) -> F32 {
  span = to - from
  (at - from - span * saturate((at - from).dot(span) / span.length_squared())).length()
}
