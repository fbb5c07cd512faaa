// The birds and their trails, which are drawn as light.
import gpu
import graphics { RenderPass }
import shading { Quad, Rgb, Vec2, abs, exp, rgb, sin, smoothstep, vec2 }
import ../rules/angle
import ../world/clock
import ../world/migration { Migration }
import ../world/trails { Steering, Stroke }
import ../world/traveler { Traveler }
import ./inks
import ./light { heading }

// `pixel` is the width of one pixel, in miles. Strokes have square ends, since round ones would
// overlap and leave a bead of light at every joint. The followed bird's whole path stays bright.
pub fn draw_trails(
  edit pass: RenderPass,
  strokes: gpu.Buffer<Stroke>,
  followed: u32,
  time: F32,
  pixel: F32,
) {
  half_width = max(1.5, pixel * 1.3)
  pass.draw_quads(
    strokes,
    :add,
    stroke => quad_of(stroke, half_width),
    (fragment, stroke) => {
      age = max(time - stroke.time + (1 - fragment.uv.x) * trails.ticks_per_stroke, 0)
      profile = smoothstep(0.5, 0, abs(fragment.uv.y - 0.5))
      if stroke.bird == followed {
        return (inks.of(stroke.steering) + 0.5).with_alpha(profile * 0.7)
      }

      inks.of(stroke.steering).with_alpha(profile * brightness(age) * 1.5 / half_width)
    },
  )
}

pub fn quad_of(stroke: Stroke, half_width: F32) -> Quad {
  across = (stroke.to - stroke.from) / 2
  down = across.normalize_or_zero().perpendicular() * half_width
  Quad { center: stroke.from + across, across, down }
}

// A trail has a bright head, then glows for about a night, and lingers faintly for days.
fn brightness(age: F32) -> F32 {
  days = age / clock.ticks_per_day
  exp(-age / 12) * 0.45 + exp(-days * 1.3) * 0.24 + smoothstep(trails.days_kept, 1, days) * 0.035
}

// The part of each trail that's too new to have been recorded.
pub fn trail_tips(migration: Migration, time: F32) -> List<Stroke> {
  migration.travelers.filter(one => one.is_flying()).map(one => Stroke {
    bird: u32.wrap(one.id),
    from: one.trail_end,
    to: one.seen_at(time - F32(migration.tick)),
    time,
    steering: one.steering,
  })
}

// `flap` runs from -1.0 to 1.0, and `spread` is 0.0 for a bird whose wings are folded.
pub data Mark { at: Vec2, facing: Vec2, color: Rgb, flap: F32, spread: F32 }

pub fn marks(migration: Migration, time: F32) -> List<Mark> {
  migration.travelers.map(one => Mark {
    at: one.seen_at(time - F32(migration.tick)),
    facing: heading(angle.to_radians(one.bird.heading)),
    color: inks.of(Steering.of(one.bird, migration.tick - 1)),
    flap: sin(time * 1.7 + F32(one.id % 100)),
    spread: if one.is_flying() { 1 } else { 0 },
  })
}

pub fn draw_birds(edit pass: RenderPass, marks: gpu.Buffer<Mark>, pixel: F32) {
  size = max(6, pixel * 3)
  pass.draw_quads(
    marks,
    :add,
    mark => Quad {
      center: mark.at,
      across: mark.facing.perpendicular() * size,
      down: mark.facing * size,
    },
    (fragment, mark) => {
      at = fragment.uv * 2 - vec2(1, 1)
      body = exp(-at.length_squared() * 14)
      sweep = at.y + abs(at.x) * (0.5 + mark.flap * 0.35) - 0.1
      wings = exp(-sweep * sweep * 45) * smoothstep(1, 0.4, abs(at.x)) * mark.spread
      (mark.color + 0.2).with_alpha(max(body, wings * 0.7) * (1.3 - mark.spread * 0.45))
    },
  )
}

// The ring around the bird that's being followed.
pub fn draw_ring(edit pass: RenderPass, at: Vec2, pixel: F32) {
  radius = max(15, pixel * 6)
  pass.draw_quads(
    gpu.Buffer.of([at]),
    :add,
    center => Quad.square(center, radius + pixel * 2),
    (fragment, center) => {
      off_ring = abs((fragment.position_2d() - center).length() - radius)
      rgb(1.6, 1.5, 1.2).with_alpha(smoothstep(max(pixel, 1.2) * 1.2, 0, off_ring))
    },
  )
}
