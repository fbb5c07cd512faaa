// How things stand for one bird at this moment. The senses are read afresh and not taken from its
// last step, so that a trick shows at once even while the world is paused.
import ../rules/angle { Angle }
import ../rules/senses { Conditions, Cue, Senses, Sky }
import ./clock
import ./migration { Migration }
import ./traveler { Traveler }
import ./tricks { Tricks }

// `turned` is how far the tricks turn each cue where the bird is, before it misreads them.
pub data Report { traveler: Traveler, conditions: Conditions, turned: Sky, senses: Senses }

pub fn Report.on(traveler: Traveler, world: Migration, tricks: Tricks) -> Report {
  conditions = world.weather.conditions(traveler.at(), clock.phase_of(world.tick))
  Report {
    traveler,
    conditions,
    turned: tricks.sky_at(traveler.at()),
    senses: senses.sense(traveler.sky(world.tick, tricks), conditions),
  }
}

pub fn Report.needle(self, cue: Cue) -> Angle? { @traveler.bird.mind.needle(cue, @senses) }

// Where the bird's own compasses put south.
pub fn Report.south(self) -> Angle? { @traveler.bird.mind.opinion(@senses)?.south }
