// The twins and their trails. They're colorless, dashed and hollow, so that none passes for a bird.
import gpu
import graphics { RenderPass }
import shading { Quad, Vec2, abs, exp, fract, smoothstep, vec2 }
import ../world/clock
import ../world/trails { Stroke }
import ./flights
import ./inks

// The dashes go by latitude, or one trail's would fill the next one's gaps. The gaps aren't quite
// empty, since a twin may fly along one.
const miles_per_dash: F32 = 18
const gap_strength: F32 = 0.06

// `pixel` is the width of one pixel, in miles.
pub fn draw_trails(edit pass: RenderPass, strokes: gpu.Buffer<Stroke>, time: F32, pixel: F32) {
  half_width = max(1.5, pixel * 1.3)
  pass.draw_quads(
    strokes,
    :alpha,
    stroke => flights.quad_of(stroke, half_width),
    (fragment, stroke) => {
      off_dash = abs(fract(fragment.position_2d().y / miles_per_dash) - 0.5)
      dash = max(smoothstep(0.33, 0.25, off_dash), gap_strength)
      days = max(time - stroke.time, 0) / clock.ticks_per_day
      strength = exp(-days) * 0.3 + smoothstep(trails.days_kept, 1, days) * 0.12
      inks.twin.with_alpha(dash * smoothstep(0.5, 0, abs(fragment.uv.y - 0.5)) * strength)
    },
  )
}

pub fn draw_twins(edit pass: RenderPass, places: gpu.Buffer<Vec2>, pixel: F32) {
  size = max(7, pixel * 3.5)
  pass.draw_quads(
    places,
    :alpha,
    at => Quad.square(at, size),
    (fragment, _) => {
      off_ring = abs((fragment.uv * 2 - vec2(1, 1)).length() - 0.65)
      inks.twin.with_alpha(smoothstep(0.3, 0, off_ring) * 0.8)
    },
  )
}
