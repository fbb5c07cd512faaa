// The land and the sea. Their shape is slow to work out, so it's surveyed once into a texture, and
// only the light changes from frame to frame.
import graphics { Extent, Sampler, Texture }
import shading { Camera2d, Rgb, Rgba, Vec2, abs, direction, exp, fract, noise, rgb, rgba, saturate }
import shading { smoothstep, transparent, vec2 }
import ../world/continent { roughness }
import ./dome
import ./light { Light }

const middle = vec2(continent.size / 2, continent.size / 2)

// Each pixel has the miles inland, the slope to the east and to the south, and the lushness.
pub fn survey(camera: Camera2d, width: Extent, height: Extent) -> Texture {
  graphics.create_texture_by_drawing(
    width,
    height,
    transparent,
    (edit pass) => {
      pass.camera = camera
      pass.fill_with_alpha(:replace, pixel => {
        at = pixel.position_2d()
        here = altitude(at)
        slope = vec2(altitude(at + vec2(1.5, 0)) - here, altitude(at + vec2(0, 1.5)) - here) / 1.5
        rgba(continent.inland(at), slope.x, slope.y, continent.lushness(at))
      })
    },
    sampler: Sampler { repeats: false, mipmaps: false },
  )
}

// Folding the noise about zero gives the ranges their sharp ridges.
fn altitude(at: Vec2) -> F32 {
  ridges = 0.6 - abs(roughness(at / 85 + vec2(9, 4))) * 1.6
  continent.highland(at) * ridges * 44 + roughness(at / 70) * 7
}

// `pixel` is the width of one pixel, in miles.
pub fn color_at(at: Vec2, surveyed: Rgba, light: Light, pixel: F32) -> Rgb {
  inland = surveyed.r
  shore = exp(-abs(inland) / (pixel * 0.9)) * 0.22
  ground =
    sea(at, -inland, light, pixel).mix(land(surveyed, light), smoothstep(-pixel, pixel, inland))
  ground
    + (light.ambient() + light.glow() * 0.3) * rgb(0.6, 0.9, 0.9) * shore
    + winter_line(at, pixel)
}

fn winter_line(at: Vec2, pixel: F32) -> Rgb {
  line = smoothstep(pixel * 1.1, 0, abs(at.y - continent.winter_line))
  dashes = smoothstep(0.3, 0.2, abs(fract(at.x / 16) - 0.5))
  rgb(0.13, 0.085, 0.025) * (line * dashes * smoothstep(720, 480, abs(at.x - middle.x)))
}

fn land(surveyed: Rgba, light: Light) -> Rgb {
  (slope, lushness) = (surveyed.gb(), surveyed.a)
  bare = rgb(0.17, 0.135, 0.09).mix(rgb(0.16, 0.15, 0.17), saturate(slope.length() * 1.5))
  soil = bare.mix(rgb(0.03, 0.105, 0.07), smoothstep(0, 0.6, lushness))
  moonlit = saturate(0.55 + slope.dot(vec2(0.5, 0.6)) * (1 - light.day))
  sunlit = saturate(0.16 - slope.dot(light.sun) * 1.3)
  soil * (light.ambient() * (moonlit * 1.5) + (light.glow() * 1.2 + light.day * 0.45) * sunlit)
}

// Lines follow the coast out to sea, as they do on an old chart.
fn sea(at: Vec2, offshore: F32, light: Light, pixel: F32) -> Rgb {
  shallows = exp(-max(offshore, 0) / 45)
  ripple = abs(fract(offshore / 16 + light.time * 0.004) - 0.5) * 16
  lines = smoothstep(pixel * 1.1, 0, ripple) * shallows * 0.045
  deep = rgb(0.012, 0.021, 0.046).mix(rgb(0.008, 0.04, 0.095), light.day)
  water = deep + rgb(0.006, 0.04, 0.055) * (shallows * (1 + light.day * 1.5)) + lines

  water * light.ambient() + sunglint(at, light) + reflected_stars(at, light, pixel) * (1 - shallows)
}

// The sea mirrors the stars, so the whole picture wheels when the viewer turns them.
fn reflected_stars(at: Vec2, light: Light, pixel: F32) -> Rgb {
  spacing: F32 = 46
  place = (at - middle).rotate(direction(-light.stars_turn)) / spacing
  clear_of_text = smoothstep(1000, 700, abs(at.x - middle.x))
  rgb(0.14, 0.18, 0.32)
    * (dome.scatter(place, light.time, pixel / spacing) * light.starlight * clear_of_text)
}

// A low sun lays a glittering path across the sea, from the side of the map that it's on.
fn sunglint(at: Vec2, light: Light) -> Rgb {
  from_middle = (at - middle) / continent.size
  (along, across) = (from_middle.dot(light.sun), from_middle.cross(light.sun))
  reach = smoothstep(-0.3, 1.1, along)
  path = reach * reach * exp(-across * across * 14)
  waves = noise(vec2(at.x / 14, at.y / 3.5 + light.time * 0.06)).powi(3)
  light.glow()
    * (rgb(0.5, 0.3, 1.6) * (reach * 0.025) + rgb(1, 0.62, 0.7) * path * (0.08 + waves * 0.22))
}
