// What makes the twins a fair control. Each of these is about one tick or one meal, and leaves what
// the next needs, so it holds for a whole experiment. Between ticks the viewer can feed a flock,
// and change the tricks and the real world's weather, and nothing else.
import ./clock
import ./experiment { Experiment }
import ./migration { Migration }
import ./tricks { Tricks }
import ./weather

fn after_step(before: Experiment, world: Migration, tricks: Tricks) -> (Experiment, Migration)? {
  var experiment = before, real = world
  experiment.step(edit real, tricks)
  (experiment, real)
}

// The twins' world, with the weather that it's about to get. That morning it's the real one.
spec fn control(experiment: Experiment, world: Migration) -> Migration? {
  if world.tick == experiment.record.day * clock.ticks_per_day { return world }
  var twins_world = (try experiment.twins).world
  twins_world.weather = world.weather
  twins_world
}

// Two runs that began alike have the same twins and the same weather, however their tricks differ,
// and whatever those have done to the real birds, who would be the ones to call.
pub proof fn no_trick_reaches_a_twin(
  one: Experiment,
  one_world: Migration,
  one_tricks: Tricks,
  other: Experiment,
  other_world: Migration,
  other_tricks: Tricks,
) {
  require one.is_running() and other.is_running() and one_world.tick == other_world.tick
  require control(one, one_world) is some(start) and start.tick == one_world.tick
  require identical(control(one, one_world), control(other, other_world))

  claim if weather.after_step(one_world.weather, one_world.tick) returns _
      and after_step(one, one_world, one_tricks) returns some((a, a_world))
      and after_step(other, other_world, other_tricks) returns some((b, b_world)) {
    a.twins is some(a_twins)
      and b.twins is some(b_twins)
      and identical(a_twins.world, b_twins.world)
      and identical(a_world.weather, b_world.weather)
      and a_twins.world.tick == a_world.tick
  }
}

pub proof fn with_no_trick_twins_match_their_birds(before: Experiment, world: Migration) {
  require before.is_running() and identical(control(before, world), some(world))

  claim if after_step(before, world, Tricks {}) returns some((experiment, real)) {
    experiment.twins is some(twins) and identical(twins.world, real)
  }
}

// The twins' world takes an ordinary tick, so all that's proved of birds holds for them. They sense
// what the real weather allows, keep their corrections and pay for their miles.
pub proof fn twins_keep_every_rule(before: Experiment, world: Migration, tricks: Tricks) {
  require before.is_running() and control(before, world) is some(start) and start.tick == world.tick

  claim if control(before, world) is some(was)
      and weather.after_step(world.weather, world.tick) returns _
      and migration.after_step(was, Tricks {}) returns some(honest)
      and after_step(before, world, tricks) returns some((experiment, real)) {
    experiment.twins is some(twins)
      and identical(twins.world, honest)
      and identical(twins.world.weather, real.weather)
      and every twin in twins.world.travelers {
        twin.sensed_fairly(real.weather, world.tick)
          and (twin.id >= was.tally.fledged
            or any earlier in was.travelers { twin.follows_from(earlier, world.tick) })
      }
  }
}

fn after_meal(before: Experiment, world: Migration, flock: Int) -> (Experiment, Migration)? {
  var experiment = before, real = world
  experiment.feed(edit real, flock)
  (experiment, real)
}

// The same meal leaves two runs' twins alike, whichever of their real birds could eat it.
pub proof fn no_trick_reaches_a_twin_by_a_meal(
  one: Experiment,
  one_world: Migration,
  other: Experiment,
  other_world: Migration,
  flock: Int,
) {
  require one.is_running() and other.is_running() and one_world.tick == other_world.tick
  require control(one, one_world) is some(start) and start.tick == one_world.tick
  require identical(control(one, one_world), control(other, other_world))

  claim if after_meal(one, one_world, flock) returns some((a, a_world))
      and after_meal(other, other_world, flock) returns some((b, b_world)) {
    identical(control(a, a_world), control(b, b_world))
      and control(a, a_world) is some(fed)
      and fed.tick == a_world.tick
  }
}

pub proof fn a_meal_keeps_twins_matching_their_birds(
  before: Experiment,
  world: Migration,
  flock: Int,
) {
  require before.is_running() and identical(control(before, world), some(world))

  claim if after_meal(before, world, flock) returns some((experiment, real)) {
    identical(control(experiment, real), some(real))
  }
}
