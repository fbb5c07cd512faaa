// The places where birds gather and feed best. They can rest on any land, but fatten slowly there.
import shading { Vec2, vec2 }
import ./continent

// A flock roosts within this many miles of a stop.
pub const radius: F32 = 16

// Within this many miles, a stop feeds a bird and gives the place its name.
const nearby: F32 = 32

// From this far away, a bird can pick out a stop or a shore.
const sight: F32 = 105

pub data Stop { name: Text, at: Vec2 }

fn stop(name: Str, x: F32, y: F32) -> Stop { Stop { name, at: vec2(x, y) } }

// Flocks set out from these in turn, in an order that keeps each one clear of the last.
pub const nesting_grounds: List<Stop> = [
  stop("Cloudberry Moor", 600, 170),
  stop("Far Spruce", 1130, 180),
  stop("Larch Fell", 390, 190),
  stop("Tern Head", 900, 170),
]

pub const all: List<Stop> = nesting_grounds + [
  stop("Alder Carr", 400, 390),
  stop("Glass Mere", 600, 390),
  stop("Rowan Gap", 760, 370),
  stop("High Tarn", 910, 400),
  stop("Juniper Ledge", 1100, 400),
  stop("Eastlight", 1280, 390),
  stop("Puffin Sound", 190, 600),
  stop("Bramble Dell", 440, 600),
  stop("Heron Marsh", 630, 600),
  stop("Elder Wood", 820, 600),
  stop("Reedmouth", 1000, 620),
  stop("Sloe Hedges", 1170, 620),
  stop("Gull Cliffs", 350, 810),
  stop("Palm Wells", 580, 810),
  stop("Bitter Spring", 800, 810),
  stop("Last Orchard", 1240, 850),
  stop("Myrtle Cove", 390, 1020),
  stop("Fig Valley", 590, 1020),
  stop("Tamarisk", 830, 1010),
  stop("Lantern Isle", 1080, 1055),
  stop("Mango Coast", 420, 1250),
  stop("Everleaf", 620, 1260),
  stop("Orchid Deep", 820, 1250),
  stop("Cinnamon Bay", 990, 1270),
  stop("Cape Ember", 1140, 1240),
  stop("Petrel Rock", 1288, 1152),
]

pub fn nearest(at: Vec2) -> Stop {
  all.min_by(stop => (stop.at - at).length_squared()) else panic("the continent has stops")
}

pub fn near(at: Vec2) -> Stop? {
  stop = nearest(at)
  if (stop.at - at).length() < nearby { stop } else { none }
}

// Places just inland, about 20 miles apart all round the coast, in order from north to south.
pub const shores: List<Vec2> = List
  .filled_by(75 * 75, k => vec2(F32(k % 75), F32(k / 75)) * 20)
  .filter(at => 5 < continent.inland(at) < 25)

// Where a bird that wants to land makes for.
pub type Refuge = stop(Vec2) | land_below | shore(Vec2) | out_of_sight

// The figure is README.md's, so that `sight` can't grow unnoticed.
pub spec fn is_in_sight(from: Vec2, place: Vec2) -> Bool { (place - from).length() < 105 }

// `perch` is this bird's spot in a roost, measured from the middle.
pub fn refuge(at: Vec2, perch: Vec2 = Vec2.zero()) -> Refuge {
  claim if result is :stop(place) | :shore(place) { is_in_sight(at, place) }
  claim if result is not :stop(_) { (result == :land_below) == continent.is_land(at) }

  stop = all.min_by(stop => detour(at, stop.at)) else panic("the continent has stops")

  // A bird can't turn tightly enough to hit its perch exactly, and would circle it until it fell.
  is_there = (stop.at + perch - at).length() < 9
  if detour(at, stop.at) < sight and not is_there { return :stop(stop.at) }
  if continent.is_land(at) { return :land_below }
  :shore(best_shore(at) else return :out_of_sight)
}

fn best_shore(at: Vec2) -> Vec2? {
  var best: Vec2? = none
  for shore in shores[shores.partition_point(shore => shore.y < at.y - sight)..] {
    if shore.y > at.y + sight { break }
    is_better = if best is some(other) { detour(at, shore) < detour(at, other) } else { true }
    if (shore - at).length() < sight and is_better { best = shore }
  }

  best
}

// Miles back to the north count extra, so that a bird gives up as little of its night as it can.
fn detour(from: Vec2, to: Vec2) -> F32 { (to - from).length() + max(from.y - to.y, 0) * 0.8 }

// The units of fat that a bird can gain here in each tick of the day.
pub fn food_at(at: Vec2) -> u8 {
  if near(at) is not none { return 9 }
  u8((3 + continent.lushness(at) * 4).to_int_clamped(3, 6))
}
