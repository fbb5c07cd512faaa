// What a bird can sense of the three cues. A bird is only ever given Senses, and never the sky
// itself, so it has no way to use a cue that's hidden.
import ./angle { Angle }

pub type Cue = sunset | stars | field
pub type Phase = day | dusk | night | dawn

// The time of day and the weather where one bird is.
pub data Conditions {
  phase: Phase,
  has_haze: Bool = false,
  has_cloud: Bool = false,
  has_aurora: Bool = false,
}

// Where each cue would put south, whether or not it can be sensed.
pub data Sky { sunset: Angle = 0, stars: Angle = 0, field: Angle = 0 }

// Where each cue puts south, or none if it can't be sensed.
pub data Senses { sunset: Angle? = none, stars: Angle? = none, field: Angle? = none }

pub fn Sky.reading(self, cue: Cue) -> Angle {
  match cue {
    :sunset => @sunset
    :stars => @stars
    :field => @field
  }
}

pub fn Senses.reading(self, cue: Cue) -> Angle? {
  match cue {
    :sunset => @sunset
    :stars => @stars
    :field => @field
  }
}

pub fn Senses.has(self, cue: Cue) -> Bool { @reading(cue) is not none }

// Each cue fails in its own weather. The first stars are out before the sunset has faded, so dusk
// is the one time when all three can be compared.
pub fn Conditions.shows(self, cue: Cue) -> Bool {
  match cue {
    :sunset => @phase == :dusk and not @has_haze
    :stars => @phase is :dusk | :night and not @has_cloud
    :field => not @has_aurora
  }
}

pub fn sense(sky: Sky, conditions: Conditions) -> Senses {
  claim every cue: Cue {
    result.reading(cue) == if conditions.shows(cue) { some(sky.reading(cue)) } else { none }
  }

  // These say just when each cue is hidden, without relying on `shows`.
  claim (result.sunset is none) == (conditions.has_haze or conditions.phase != :dusk)
  claim (result.stars is none) == (conditions.has_cloud or conditions.phase is :dawn | :day)
  claim (result.field is none) == conditions.has_aurora
  claim if conditions == Conditions { phase: :dusk } {
    every cue: Cue { result.has(cue) }
  }

  Senses {
    sunset: if conditions.shows(:sunset) { sky.sunset } else { none },
    stars: if conditions.shows(:stars) { sky.stars } else { none },
    field: if conditions.shows(:field) { sky.field } else { none },
  }
}

// Whatever the viewer does to a hidden cue, the bird can't tell.
pub proof fn hidden_tricks_go_unnoticed(sky: Sky, tricked: Sky, conditions: Conditions) {
  require every cue: Cue {
    if conditions.shows(cue) { sky.reading(cue) == tricked.reading(cue) }
  }

  claim sense(sky, conditions) == sense(tricked, conditions)
}
