// A bird's three compasses: how it steers by them, and what it learns by comparing them.
import ./angle { Angle, gap }
import ./senses { Cue, Senses }

pub const least_trust = 50
pub const full_trust = 1000

// Two compasses agree if they're no farther apart than this.
pub const tolerance = 12 * angle.degree

// Each comparison takes a pupil one part in this many of the way to its teacher, so a dusk leaves
// about two fifths of the way still to go. Trust has no say, or a doubted compass would lose its
// false correction in one dusk, and a doubted sunset would hardly teach.
pub const stubbornness = 48

// No compass is ever written off, so one that was tricked can win its place back.
pub type Trust = Int where least_trust <= it <= full_trust

// The correction is added to whatever the cue says.
pub data Compass { correction: Angle = 0, trust: Trust }

// A direction, and the trust that's behind it.
pub data Opinion { south: Angle, weight: angle.Weight }

pub type Mind { sunset: Compass, stars: Compass, field: Compass }
  // The sunset is the one compass that a bird is born able to read. It can be doubted but never
  // corrected, and without that anchor three compasses could agree on a wrong south for good.
  claim @sunset.correction == 0

pub fn Mind.new(sunset: Trust, stars: Trust, field: Trust) -> Mind {
  Mind {
    sunset: Compass { trust: sunset },
    stars: Compass { trust: stars },
    field: Compass { trust: field },
  }
}

pub fn Mind.compass(self, cue: Cue) -> Compass {
  match cue {
    :sunset => @sunset
    :stars => @stars
    :field => @field
  }
}

// ## Steering

// Where one compass puts south, once it's corrected.
pub fn Mind.needle(self, cue: Cue, senses: Senses) -> Angle? {
  claim (result is none) == (senses.reading(cue) is none)
  claim if result is some(south) and senses.reading(cue) is some(reading) {
    angle.turn(reading, south) == @compass(cue).correction
  }

  angle.wrap((try senses.reading(cue)) + @compass(cue).correction)
}

// Where the bird takes south to be, with each compass that it can read weighed by its trust.
pub fn Mind.opinion(self, senses: Senses) -> Opinion? {
  claim (result is none) == (every cue: Cue { not senses.has(cue) })
  claim every cue: Cue {
    if senses.has(cue) and (every other: Cue { other == cue or not senses.has(other) }) {
      result?.south == @needle(cue, senses)
    }
  }

  by_night = merge(@vote(:stars, senses), @vote(:field, senses))
  merge(@vote(:sunset, senses), by_night)
}

fn Mind.vote(self, cue: Cue, senses: Senses) -> Opinion? {
  Opinion { south: try @needle(cue, senses), weight: @compass(cue).trust }
}

pub fn merge(first: Opinion?, second: Opinion?) -> Opinion? {
  a = first else return second
  b = second else return first
  Opinion {
    south: angle.blend(a.south, a.weight, b.south, b.weight),
    weight: min(a.weight + b.weight, angle.heaviest),
  }
}

// ## Learning

// The compass that this one is corrected against. That's the sunset if it can be seen, and
// otherwise the more trusted of the stars and the field teaches the other.
pub fn Mind.teacher_of(self, pupil: Cue, senses: Senses) -> Cue? {
  claim if result is some(teacher) {
    teacher != pupil and senses.has(teacher) and senses.has(pupil)
  }

  claim if pupil == :sunset { result is none }
  claim if pupil != :sunset and senses.has(pupil) and senses.has(:sunset) { result == Cue.sunset }

  // The field wins a tie.
  claim if not senses.has(:sunset) and senses.has(:stars) and senses.has(:field) {
    (result == Cue.stars) == (pupil == :field and @stars.trust > @field.trust)
      and (result == Cue.field) == (pupil == :stars and @field.trust >= @stars.trust)
  }

  if pupil == :sunset or not senses.has(pupil) { return none }
  if senses.has(:sunset) { return Cue.sunset }
  if not senses.has(:stars) or not senses.has(:field) { return none }
  leader = if @stars.trust > @field.trust { Cue.stars } else { Cue.field }
  if leader == pupil { none } else { leader }
}

// One moment of checking the compasses against one another. A dusk has many.
pub fn Mind.compare(edit self, senses: Senses) {
  // A compass that can't be read, or has nothing to be checked against, is left as it was.
  claim every cue: Cue {
    if not senses.has(cue) or (every other: Cue { other == cue or not senses.has(other) }) {
      @compass(cue) == old @compass(cue)
    }
  }

  self = Mind {
    sunset: @revised(:sunset, senses),
    stars: @revised(:stars, senses),
    field: @revised(:field, senses),
  }
}

pub spec fn after_comparing(before: Mind, senses: Senses) -> Mind {
  var after = before
  after.compare(senses)
  after
}

fn Mind.revised(self, cue: Cue, senses: Senses) -> Compass {
  Compass { correction: @next_correction(cue, senses), trust: @next_trust(cue, senses) }
}

fn Mind.next_correction(self, cue: Cue, senses: Senses) -> Angle {
  teacher = @teacher_of(cue, senses) else return @compass(cue).correction
  (some(reading), some(needle), some(goal)) = (
    senses.reading(cue),
    @needle(cue, senses),
    @needle(teacher, senses),
  ) else panic("a teacher and its pupil can both be sensed")
  angle.turn(reading, angle.approach(needle, goal, stubbornness))
}

// Trust is won by agreeing with another compass, and lost by agreeing with none. It's lost slowly,
// or a compass would have no say left by the second night, and its false correction wouldn't show.
fn Mind.next_trust(self, cue: Cue, senses: Senses) -> Trust {
  trust = @compass(cue).trust
  (a, b) = others(cue)
  if not senses.has(cue) or not (senses.has(a) or senses.has(b)) { return trust }

  if @agree(cue, a, senses) or @agree(cue, b, senses) {
    trust + (full_trust - trust).ceil_div(200)
  } else {
    trust - (trust - least_trust).ceil_div(600)
  }
}

pub fn Mind.agree(self, a: Cue, b: Cue, senses: Senses) -> Bool {
  claim result
    == (@needle(a, senses) is some(one)
      and @needle(b, senses) is some(other)
      and Int(angle.turn(one, other)).abs() <= 12 * angle.degree)

  (some(first), some(second)) = (@needle(a, senses), @needle(b, senses)) else return false
  gap(first, second) <= tolerance
}

table others(cue: Cue) -> (Cue, Cue) {
  :sunset => (:stars, :field)
  :stars  => (:sunset, :field)
  :field  => (:sunset, :stars)
}
