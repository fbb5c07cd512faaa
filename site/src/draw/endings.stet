// A ripple where each journey ends, and an ember that lingers there.
import gpu
import graphics { RenderPass }
import shading { Quad, Rgb, abs, exp, rgb, saturate, sin, smoothstep }
import ../world/clock
import ../world/migration { Ending }
import ../world/traveler { Fate }
import ./inks

const widest_ripple: F32 = 26
const ripple_ticks: F32 = 22

table color_of(fate: Fate) -> Rgb {
  :arrived => rgb(1, 0.62, 0.16)
  :stayed  => inks.unguided
  :drowned => inks.misled
}

data Ember { at: shading.Vec2, color: Rgb, age: F32 }

// `pixel` is the width of one pixel, in miles.
pub fn draw(edit pass: RenderPass, endings: [Ending], time: F32, pixel: F32) {
  embers = endings.map(ending => Ember {
    at: ending.at,
    color: color_of(ending.fate),
    age: time - F32(ending.tick),
  })

  pass.draw_quads(
    gpu.Buffer.of(embers),
    :add,
    ember => Quad.square(ember.at, if ember.age < ripple_ticks { widest_ripple } else { 12 }),
    (fragment, ember) => {
      distance = (fragment.position_2d() - ember.at).length()
      spread = saturate(ember.age / ripple_ticks)
      ripple = smoothstep(pixel * 1.3, 0, abs(distance - spread * widest_ripple)) * (1 - spread)
      flicker = 0.8 + sin(time * 0.4 + ember.at.x * 3) * 0.2
      fade = smoothstep(2 * clock.ticks_per_day, 0, ember.age)
      ember.color.with_alpha(ripple * 0.22 + exp(-distance * distance / 7) * flicker * fade * 0.7)
    },
  )
}
