// Directions and turns, in whole tenths of a degree. A direction is measured clockwise from true
// south, so it's also how far wrong a bird is, and a quarter turn is west.

pub const degree = 10
pub const half_turn = 180 * degree
pub const full_turn = 360 * degree
pub const heaviest = 1_000_000

pub type Angle = Int where -half_turn <= it < half_turn

// How much say one direction has in a blend.
pub type Weight = Int where 1 <= it <= heaviest

pub fn wrap(tenths: Int) -> Angle {
  claim (result - tenths) % full_turn == 0

  within_turn = tenths.floor_mod(full_turn)
  if within_turn < half_turn { within_turn } else { within_turn - full_turn }
}

pub fn degrees(count: Int) -> Angle { wrap(count % 360 * degree) }

// The shorter turn from one direction to another.
pub fn turn(from: Angle, to: Angle) -> Angle {
  claim wrap(from + result) == to

  wrap(to - from)
}

pub fn gap(a: Angle, b: Angle) -> Int { Int(turn(a, b)).abs() }

pub spec fn is_between(a: Angle, between: Angle, b: Angle) -> Bool {
  gap(a, between) + gap(between, b) == gap(a, b)
}

// A direction on the shorter arc between two others, which is nearer to the heavier one.
pub fn blend(a: Angle, a_weight: Weight, b: Angle, b_weight: Weight) -> Angle {
  claim is_between(a, result, b)
  claim if gap(a, b) * b_weight >= a_weight + b_weight { result != a }
  claim if a_weight >= b_weight { gap(a, result) <= gap(result, b) }
  claim if a_weight <= b_weight { gap(result, b) <= gap(a, result) + 1 }

  wrap(a + share(turn(a, b), b_weight, a_weight))
}

// The part of a turn that falls to one of two weights, rounded toward nothing.
fn share(whole: Angle, weight: Weight, other: Weight) -> Int {
  claim min(whole, 0) <= result <= max(whole, 0)
  claim if whole.abs() * weight >= weight + other { result != 0 }
  claim if weight <= other { 2 * result.abs() <= whole.abs() }
  claim if weight >= other { 2 * result.abs() >= whole.abs() - 1 }

  whole * weight / (weight + other)
}

// Goes one part in so many of the shorter way to a goal. That's rounded up, so it does get there.
pub fn approach(from: Angle, goal: Angle, parts: Weight) -> Angle {
  claim is_between(from, result, goal)
  claim gap(from, result) == gap(from, goal).ceil_div(parts)

  step = gap(from, goal).ceil_div(parts)
  wrap(if turn(from, goal) < 0 { from - step } else { from + step })
}

pub fn to_radians(angle: Angle) -> F32 { (F32(angle) / F32(degree)).to_radians() }

pub fn from_radians(radians: F32) -> Angle {
  wrap((radians.to_degrees() * F32(degree)).round().to_int_clamped())
}

pub fn to_degrees(angle: Angle) -> Int { (F32(angle) / F32(degree)).round().to_int_clamped() }
