// What the viewer has done to the three cues. Tricks are kept apart from the birds, and are handed
// to each step afresh, so taking one away can't undo anything that a bird has learned.
import shading { Vec2, direction, smoothstep, vec2 }
import ../rules/angle
import ../rules/senses { Sky }

// The magnet turns the field fully over a whole roost, and does nothing beyond its reach.
const magnet_core: F32 = 24
pub const magnet_reach: F32 = 90

// The sunset can be slid this many degrees either way along the horizon.
pub const farthest_slide = 90

// Right above a magnet, the field is turned by `turn` degrees.
pub data Magnet { at: Vec2, turn: Int }

// The sunset and the stars are turned clockwise by this many degrees.
pub data Tricks { sunset: Int = 0, stars: Int = 0, magnet: Magnet? = none }

pub fn Tricks.sky_at(self, at: Vec2) -> Sky {
  Sky {
    sunset: angle.degrees(@sunset),
    stars: angle.degrees(@stars),
    field: if @magnet is some(magnet) { magnet.turn_at(at) } else { 0 },
  }
}

// This is the same all along a field line. The map draws its contours and a bird reads its slope,
// so the lines that the viewer sees are the ones that the birds feel.
pub fn Magnet.flux(self, at: Vec2) -> F32 {
  offset = at - @at
  turned = offset.dot(direction(F32(@turn).to_radians()))
  offset.x + (turned - offset.x) * smoothstep(magnet_reach, magnet_core, offset.length())
}

fn Magnet.turn_at(self, at: Vec2) -> angle.Angle {
  if (at - @at).length() >= magnet_reach { return 0 }
  eastward = @flux(at + vec2(1, 0)) - @flux(at - vec2(1, 0))
  southward = @flux(at + vec2(0, 1)) - @flux(at - vec2(0, 1))
  angle.from_radians(southward.atan2(eastward))
}
