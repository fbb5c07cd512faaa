// The weather, as it's seen from above. Its colors are premultiplied, so that haze and cloud can
// hide what's below while an aurora only adds light.
import gpu
import graphics { Frame, Texture }
import shading {
  Camera2d, Quad, Rgb, Rgba, Vec2, direction, exp, fract, noise, rgb, rgba, saturate,
}
import shading { smoothstep, transparent, vec2 }
import ../world/continent { roughness }
import ../world/weather { Patch }
import ./light { Light }

// A veil's fringe can show this many miles beyond the edge that the birds go by.
const fringe: F32 = 40

// Weather is soft, so it's drawn at half the size of the screen.
pub fn render(edit frame: Frame, camera: Camera2d, patches: [Patch], light: Light) -> Texture {
  (width, height) = (max(frame.width / 2, 1), max(frame.height / 2, 1))
  depths = frame.render_to_texture(width, height, transparent, (edit pass) => {
    pass.camera = camera
    pass.draw_quads(
      gpu.Buffer.of(patches),
      :max,
      patch => Quad.square(patch.at, patch.radius() + weather.raggedness + fringe),
      (pixel, patch) => depth_by_kind(patch, pixel.position_2d()),
    )
  })

  frame.render_to_texture(width, height, transparent, (edit pass) => {
    pass.camera = camera
    pass.fill_with_alpha(:replace, pixel => {
      color_at(pixel.position_2d(), depths.sample(pixel.uv).rgb() - fringe, light)
    })
  })
}

// Haze, cloud and aurora each have a channel. A patch that's only just forming has no fringe yet.
fn depth_by_kind(patch: Patch, at: Vec2) -> Rgba {
  depth = max(patch.depth(weather.ragged(at)) + min(patch.radius(), fringe), 0)
  match patch.kind {
    :haze => rgba(depth, 0, 0, 0)
    :cloud => rgba(0, depth, 0, 0)
    :aurora => rgba(0, 0, depth, 0)
  }
}

// `depths` has the miles inside the haze, the cloud and the aurora.
pub fn color_at(at: Vec2, depths: Rgb, light: Light) -> Rgba {
  low = haze(at, depths.r, light)
  high = cloud(at, depths.g, light)
  low * (1 - high.a) + high + aurora(at, depths.b, light.time).with_alpha(0)
}

pub fn over(veil: Rgba, below: Rgb) -> Rgb { below * (1 - veil.a) + veil.rgb() }

// Long golden wisps, with the ground showing between them.
fn haze(at: Vec2, depth: F32, light: Light) -> Rgba {
  if depth <= -fringe { return transparent }
  sway = noise(at / 110 - vec2(light.time * 0.005, 0)) * 2.2
  streaks = roughness(vec2(at.x / 240 - light.time * 0.003, at.y / 17 + sway))
  cover = smoothstep(-22, 34, depth + streaks * 70)
  wisps = 0.16 + smoothstep(-0.05, 0.36, streaks).powi(2) * 0.84
  color = rgb(0.085, 0.052, 0.018) * (1 + light.day * 0.7) + light.glow() * 0.08
  (color * (cover * wisps)).with_alpha(cover * wisps * 0.3)
}

fn cloud(at: Vec2, depth: F32, light: Light) -> Rgba {
  if depth <= -fringe { return transparent }
  drifted = (at - vec2(light.time * 0.35, 0)) / vec2(125, 90)
  place = drifted + direction(noise(drifted * 1.3) * 7 + light.time * 0.004) * 0.09
  billows = roughness(place)
  sunward = saturate(0.15 + (billows - roughness(place + light.sun * 0.2)) * 2.2)
  thickness = smoothstep(-0.3, 0.35, billows)
  lit = light.ambient() * rgb(1, 0.95, 0.9) * (0.3 + thickness * 0.42)
    + light.glow() * (sunward * 0.2)
  lit.opaque() * (smoothstep(-18, 36, depth + billows * 70) * (0.42 + thickness * 0.36))
}

// Wavy curtains, each with a sharp green hem and rays that rise from it into violet.
fn aurora(at: Vec2, depth: F32, time: F32) -> Rgb {
  if depth <= -fringe { return rgb(0, 0, 0) }
  wave = noise(vec2(at.x / 85 + time * 0.012, at.y / 170)) * 1.7
  rise = fract(wave - at.y / 80)
  rays = 0.35 + noise(vec2(at.x / 4.5 + wave * 5, time * 0.09)).powi(2)
  curtain = smoothstep(0, 0.09, rise) * exp(-rise * 3.6) * smoothstep(1, 0.75, rise) * rays
  color = rgb(0.015, 0.2, 0.085).mix(rgb(0.14, 0.04, 0.3), smoothstep(0.2, 0.75, rise))
  (color * curtain + rgb(0, 0.009, 0.006)) * smoothstep(-20, 45, depth)
}
