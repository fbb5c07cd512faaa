// The followed bird under its sky, with a needle for each compass that it can read. This has a
// canvas of its own, so that it scrolls with the panel that it's in.
import browser
import gpu
import graphics { Frame }
import math { tau }
import shading { Camera2d, Quad, Rgb, Rgba, Vec2, abs, black, exp, fract, rgb, smoothstep, vec2 }
import ../rules/angle
import ../rules/mind
import ../rules/senses { Cue }
import ../world/report { Report }
import ../world/tricks { Tricks }
import ../world/weather { Weather }
import ./dome
import ./glow
import ./inks
import ./light { Light, heading }
import ./veils

// The canvas reaches this far from the zenith, which leaves a rim outside the horizon.
pub const radius: F32 = 1.17

table reach_of(cue: Cue) -> F32 {
  :sunset => 0.88
  :stars  => 0.73
  :field  => 0.58
}

// `reading` is where the cue puts south, and the needle points `correction` radians on from there.
data Needle { reading: F32, correction: F32, length: F32, trust: F32, color: Rgb }

// Where the sun is on the horizon.
pub fn sun_of(tricks: Tricks) -> Vec2 { heading(F32(tricks.sunset + 90).to_radians()) }

pub fn draw(
  canvas: HTMLCanvasElement,
  report: Report,
  weather: Weather,
  tricks: Tricks,
  time: F32,
) {
  frame = Frame.new(canvas)
  pixel = 2 * radius / F32(frame.height)
  light = Light.at(time, tricks)
  sunset = sun_of(tricks)
  depths = weather_depths(weather, report.traveler.at())
  unveiled = through(light, depths)
  facing = heading(angle.to_radians(report.traveler.bird.heading))
  spread: F32 = if report.traveler.is_flying() { 1 } else { 0 }

  frame.render_to_screen(black, (edit pass) => {
    pass.camera = Camera2d { top_left: vec2(-radius, -radius), size: vec2(radius, radius) * 2 }
    pass.fill(fragment => {
      at = fragment.position_2d()
      sky = veils.over(
        veils.color_at(at * 150, depths, light),
        dome.color_at(at, unveiled, sunset, pixel),
      )
      framed = sky.mix(rim(at, pixel), smoothstep(1 - pixel, 1 + pixel, at.length()))
      glow.develop(with_sun(framed, at - sunset, light, pixel))
    })

    pass.draw_quads(
      gpu.Buffer.of(needles(report)),
      :alpha,
      _ => Quad.square(Vec2.zero(), 1),
      (fragment, needle) => needle.color_at(fragment.position_2d(), pixel),
    )
    pass.draw_quads(
      gpu.Buffer.of([facing]),
      :alpha,
      forward => Quad {
        center: Vec2.zero(),
        across: forward.perpendicular() * 0.34,
        down: forward * 0.34,
      },
      (fragment, _) => songbird(fragment.uv * 2 - vec2(1, 1), spread, light.time, pixel / 0.34),
    )
  })
}

// The weather over the bird fills its whole sky, and thickens quickly once it hides a cue.
fn weather_depths(weather: Weather, at: Vec2) -> Rgb {
  rgb(weather.depth(:haze, at), weather.depth(:cloud, at), weather.depth(:aurora, at)) * 4
}

// What's left of the afterglow behind haze, and of the stars behind cloud.
fn through(light: Light, depths: Rgb) -> Light {
  dusk = light.dusk * smoothstep(12, -12, depths.r)
  Light { ..light, dusk, starlight: light.starlight * smoothstep(12, -12, depths.g) }
}

// The rim is ruled in true directions, which no trick moves.
fn rim(at: Vec2, pixel: F32) -> Rgb {
  (distance, turns) = (at.length(), at.y.atan2(at.x) / tau)
  tick = smoothstep(pixel * 1.2, 0, abs(fract(turns * 36 + 0.5) - 0.5) * tau / 36)
  horizon = smoothstep(pixel * 1.6, 0, abs(distance - 1.004))
  rgb(0.005, 0.008, 0.022)
    + rgb(0.2, 0.25, 0.45) * max(horizon, tick * smoothstep(1.05, 1.04, distance))
}

// The sun is always shown where it will set, since it's a handle to drag.
fn with_sun(below: Rgb, from_sun: Vec2, light: Light, pixel: F32) -> Rgb {
  disc = smoothstep(0.07 + pixel, 0.07 - pixel, from_sun.length())
  below * (1 - disc)
    + inks.sunset * ((disc * 1.3 + exp(-from_sun.length() * 16) * 0.7) * (0.7 + light.dusk * 2))
}

fn needles(report: Report) -> List<Needle> {
  Cue.all.filter_map(cue => {
    compass = report.traveler.bird.mind.compass(cue)
    Needle {
      reading: angle.to_radians(try report.senses.reading(cue)),
      correction: angle.to_radians(compass.correction),
      length: reach_of(cue),
      trust: F32(compass.trust) / mind.full_trust,
      color: inks.of_cue(cue),
    }
  })
}

// A ring marks the cue's own south, and a dotted arc leads from there to the tip of the needle.
fn Needle.color_at(self, at: Vec2, pixel: F32) -> Rgba {
  (cue, way) = (heading(@reading), heading(@reading + @correction))
  along = at.dot(way) / @length
  half_width = (0.012 + @trust * 0.045) * min(along / 0.6, (1 - along) / 0.4)
  blade = smoothstep(-pixel, pixel, half_width - abs(at.cross(way)))

  swept = cue.cross(at).atan2(cue.dot(at))
  is_on_arc = min(@correction, 0) < swept < max(@correction, 0)
  dots = vec2(at.length() - @length, (fract(swept * @length / 0.045) - 0.5) * 0.045).length()
  arc = if is_on_arc { smoothstep(0.011 + pixel, 0.011 - pixel, dots) } else { 0 }
  ring = smoothstep(pixel * 1.5, 0, abs((at - cue * @length).length() - 0.035))
  shade: F32 = if at.cross(way) > 0 { 1 } else { 1 - blade * 0.45 }
  (@color * shade).with_alpha(max(blade, max(arc, ring)))
}

// A bird from above, heading along y. Its wings are folded when `spread` is 0.0.
fn songbird(at: Vec2, spread: F32, time: F32, pixel: F32) -> Rgba {
  (side, flap) = (abs(at.x), (time * 0.9).sin() * spread)
  body = (vec2(side, at.y * 0.42).length() - 0.15)
  head = vec2(side, at.y - 0.36).length() - 0.105
  beak = max(side - (0.58 - at.y) * 0.3, 0.4 - at.y)
  tail = max(side - 0.03 + (at.y + 0.2) * 0.2, max(-0.66 - side * 0.7 - at.y, at.y))

  span = 0.22 + spread * 0.64 + flap * 0.07
  out = side / span
  middle = (0.1 + out * 0.3) * spread - out * out * (0.3 + spread * 0.25 + flap * 0.1)
  wing = abs(at.y - middle) - (0.3 - spread * 0.11) * (1 - out * out)
  outside = min(min(min(body, head), min(beak, tail)), wing * 0.6)

  cover = smoothstep(pixel, -pixel, outside)
  (rgb(0.9, 0.84, 0.7) * cover).with_alpha(max(cover, smoothstep(0.07, 0, outside) * 0.6))
}
