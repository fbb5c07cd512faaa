// The color of each cue, wherever it appears. style.css has the same ones for the page's text.
import shading { Rgb, rgb, smoothstep }
import ../rules/senses { Cue }
import ../world/trails { Steering }

pub const sunset = rgb(1, 0.5, 0.1)
pub const stars = rgb(0.17, 0.24, 1.2)
pub const field = rgb(0.03, 0.75, 0.34)

pub table of_cue(cue: Cue) -> Rgb {
  :sunset => sunset
  :stars  => rgb(0.32, 0.38, 1)
  :field  => field
}

// For a bird that's using no compass, and one that its compasses are misleading.
pub const unguided = rgb(0.24, 0.27, 0.4)
pub const misled = rgb(1.6, 0.1, 0.22)

// Twins are drawn over one another and not added up, so a crowd of them is no brighter than this.
pub const twin = rgb(0.27, 0.27, 0.26)

// A small lead in trust is stretched into a clear difference in color.
pub fn of(steering: Steering) -> Rgb {
  guided = field.mix(stars, smoothstep(0.3, 0.64, steering.stars))
  unguided
    .mix(guided, steering.stars + steering.field)
    .mix(misled, smoothstep(11, 24, steering.error))
}
