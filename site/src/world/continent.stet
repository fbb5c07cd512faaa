// The invented continent. Places are in miles from the map's northwest corner, with y running
// south. The birds and the shaders ask the same functions, so the coast that's drawn is the real
// one.
import shading { Vec2, mix, noise, saturate, smoothstep, vec2 }

// The map is a square of this many miles.
pub const size: F32 = 1500

// A bird that lands south of this line has arrived.
pub const winter_line: F32 = 1120

// A line with a thickness. The land, its waters and its ranges are each a few of these, roughened.
data Stretch { from: Vec2, to: Vec2, radius: F32 }

const lands: [Stretch; _] = [
  Stretch { from: vec2(330, 230), to: vec2(620, 170), radius: 115 },
  Stretch { from: vec2(860, 170), to: vec2(1270, 260), radius: 105 },
  Stretch { from: vec2(330, 300), to: vec2(270, 620), radius: 175 },
  Stretch { from: vec2(700, 300), to: vec2(720, 1050), radius: 235 },
  Stretch { from: vec2(1080, 300), to: vec2(1170, 600), radius: 200 },
  Stretch { from: vec2(330, 680), to: vec2(480, 980), radius: 140 },
  Stretch { from: vec2(1260, 680), to: vec2(1230, 900), radius: 75 },
  Stretch { from: vec2(480, 1250), to: vec2(1050, 1270), radius: 135 },
  Stretch { from: vec2(1080, 1010), to: vec2(1130, 1030), radius: 36 },
  Stretch { from: vec2(150, 960), to: vec2(200, 1080), radius: 30 },
  Stretch { from: vec2(1310, 1160), to: vec2(1360, 1240), radius: 40 },
]

const waters: [Stretch; _] = [
  Stretch { from: vec2(1050, 900), to: vec2(1010, 730), radius: 62 },
  Stretch { from: vec2(520, 470), to: vec2(590, 500), radius: 38 },
  Stretch { from: vec2(730, 20), to: vec2(760, 170), radius: 42 },
]

const ranges: [Stretch; _] = [
  Stretch { from: vec2(210, 420), to: vec2(400, 900), radius: 120 },
  Stretch { from: vec2(790, 440), to: vec2(1240, 530), radius: 110 },
  Stretch { from: vec2(620, 1120), to: vec2(850, 1080), radius: 80 },
]

const desert = Stretch { from: vec2(520, 860), to: vec2(840, 820), radius: 200 }

// How far inside this stretch a place is, which is negative outside it.
fn Stretch.depth(self, at: Vec2) -> F32 {
  span = @to - @from
  along = saturate((at - @from).dot(span) / span.length_squared())
  @radius - (at - @from - span * along).length()
}

// Noise at several scales, from about -0.5 to 0.5. Turning each scale hides the noise's grid.
pub fn roughness(at: Vec2) -> F32 {
  var sum: F32 = 0, strength: F32 = 0.55, place = at
  for _ in 0..5 {
    sum += (noise(place) - 0.5) * strength
    place = place.rotate(vec2(1.7, 1.2)) + vec2(5.2, 1.3)
    strength *= 0.52
  }

  sum
}

// Bends the straight lines that the continent is laid out with.
fn bent(at: Vec2) -> Vec2 {
  broad = at.rotate(vec2(0.8, 0.6)) / 190
  at + vec2(noise(broad + vec2(3, 7)) - 0.5, noise(broad + vec2(11, 2)) - 0.5) * 125
}

// About how many miles a place is from the sea, which is negative over water.
pub fn inland(at: Vec2) -> F32 {
  var depth: F32 = -2000
  place = bent(at)
  for land in lands { depth = max(depth, land.depth(place)) }
  for water in waters { depth = min(depth, -water.depth(place)) }
  depth + roughness(at / 95) * 115
}

pub fn is_land(at: Vec2) -> Bool { inland(at) > 0 }

// From 0.0 on the plains to 1.0 along the crest of a range.
pub fn highland(at: Vec2) -> F32 {
  var height: F32 = -1
  place = bent(at)
  for range in ranges { height = max(height, range.depth(place) / range.radius) }
  smoothstep(-0.2, 1.1, height + roughness(at / 90) * 1.1)
}

// From 0.0 in the desert and on the peaks to 1.0 in the forests.
pub fn lushness(at: Vec2) -> F32 {
  dryness = smoothstep(0, 130, desert.depth(at) + roughness(at / 140) * 170)
  forest = mix(0.6, 1, smoothstep(winter_line - 60, winter_line + 40, at.y))
  saturate(forest + roughness(at / 70)) * (1 - dryness) * (1 - highland(at) * 0.7)
}
