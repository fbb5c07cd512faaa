// Flight calls. A bird in the air calls as it goes, and any other that's near can tell its heading.
import shading { Vec2, direction }
import ../rules/angle { Angle }
import ../rules/mind { Opinion }

pub const earshot: F32 = 24

// Each call counts for this much trust, but a bird can only attend to a few at once.
const weight_of_a_call: F32 = 70
const most_calls: F32 = 8

data Call { id: Int, at: Vec2, way: Vec2 }

// The calls are sorted from west to east, so a listener only has to go through a narrow strip.
pub type Chorus { calls: List<Call> }

pub data Caller { id: Int, at: Vec2, heading: Angle }

pub fn Chorus.new(callers: [Caller]) -> Chorus {
  calls = callers.map(caller => Call {
    id: caller.id,
    at: caller.at,
    way: direction(angle.to_radians(caller.heading)),
  })

  Chorus { calls: calls.sorted_by(call => call.at.x) }
}

// Some other bird is calling within README.md's 24 miles of this one.
pub spec fn Chorus.has_neighbor(self, id: Int, at: Vec2) -> Bool {
  any call in @calls {
    call.id != id and not ((call.at - at).length_squared() > 24 * 24)
  }
}

// The way that the birds around this one are flying. They count for less the more they disagree,
// and for nothing if they cancel out, since only rounding would then give them a direction.
pub fn Chorus.heard_by(self, id: Int, at: Vec2) -> Opinion? {
  claim if result is not none { @has_neighbor(id, at) }

  var sum = Vec2.zero(), count: F32 = 0
  for call in @calls[@calls.partition_point(call => call.at.x < at.x - earshot)..] {
    if call.at.x > at.x + earshot { break }
    if call.id == id or (call.at - at).length_squared() > earshot * earshot { continue }
    sum += call.way
    count += 1
  }

  if count == 0 { return none }
  weight = sum.length() / count * min(count, most_calls) * weight_of_a_call
  if weight < 0.5 { return none }
  Opinion {
    south: angle.from_radians(sum.y.atan2(sum.x)),
    weight: weight.round().to_int_clamped(1, angle.heaviest),
  }
}
