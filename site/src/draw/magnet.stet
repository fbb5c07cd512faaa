// The magnet, and the field lines that it bends.
import shading { Rgb, Vec2, abs, black, direction, fract, rgb, sin, smoothstep, vec2 }
import ../world/tricks { Magnet, magnet_reach }
import ./inks

const half_size = vec2(10, 36)
const line_spacing: F32 = 14

// The lines show a little past the magnet's reach, where they run straight south again.
const shown_radius = magnet_reach * 1.4

// `pixel` is the width of one pixel, in miles.
pub fn over(below: Rgb, magnet: Magnet, at: Vec2, time: F32, pixel: F32) -> Rgb {
  if (at - magnet.at).length() > shown_radius { return below }
  with_bar(below + field_lines(magnet, at, time, pixel), magnet, at, pixel)
}

fn field_lines(magnet: Magnet, at: Vec2, time: F32, pixel: F32) -> Rgb {
  flux = magnet.flux(at)
  slope = vec2(magnet.flux(at + vec2(1, 0)) - flux, magnet.flux(at + vec2(0, 1)) - flux).length()
  miles_from_line = abs(fract(flux / line_spacing + 0.5) - 0.5) * line_spacing / max(slope, 0.1)
  line = smoothstep(pixel * 1.2, 0, miles_from_line)
  ripple = 0.75 + sin(at.y / 14 - time * 0.3) * 0.25
  inks.field * (line * ripple * 0.26 * smoothstep(shown_radius, 30, (at - magnet.at).length()))
}

// The white end points the way that the field now calls south. Both ends are dim enough for a
// roosting flock to show on top of them.
fn with_bar(below: Rgb, magnet: Magnet, at: Vec2, pixel: F32) -> Rgb {
  local = (at - magnet.at).rotate(direction(-F32(magnet.turn).to_radians()))
  outside = (local.abs() - half_size + vec2(3, 3)).max(Vec2.zero()).length() - 3
  paint = rgb(0.5, 0.035, 0.04).mix(rgb(0.3, 0.33, 0.4), smoothstep(-pixel, pixel, local.y))
  bevel = 0.55 + smoothstep(10, -6, local.x) * 0.5 + smoothstep(-2.5, 0, outside) * 0.6
  shaded = below.mix(black, smoothstep(12, 0, outside) * 0.6)
  shaded.mix(paint * bevel, smoothstep(pixel, -pixel, outside))
}
