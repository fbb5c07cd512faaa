// A new experiment and a lesson both watch a flock. They hurry to the next morning, and follow a
// bird of the flock that hatches then.
import ../world/clock
import ../world/migration { Migration, age_when_seen }
import ../world/traveler { Traveler }
import ./lessons { Lesson, Showing }

// With no `lesson`, it's for the viewer's own experiment.
pub data Watch { flock: Int, lesson: Lesson? }

const hurrying_speed = 6.0

// This is slow enough for a lesson's captions to be read.
const lesson_speed = 0.7

pub fn Watch.new(lesson: Lesson?, now: Int) -> Watch {
  Watch { flock: clock.day_of(now) + 1, lesson }
}

// The ticks since the flock's morning began, which are negative until then.
pub fn Watch.age(self, now: Int) -> Int { now - @flock * clock.ticks_per_day }

// A lesson slows down as its morning begins, and an experiment hurries right up to its pause.
pub fn Watch.is_hurrying(self, now: Int) -> Bool {
  @age(now) < (if @lesson is none { age_when_seen } else { 0 })
}

// How many times faster than the viewer's pace the world runs.
pub fn Watch.speed(self, now: Int) -> F64 {
  if @is_hurrying(now) { return hurrying_speed }
  if @lesson is none { 1.0 } else { lesson_speed }
}

// The bird to follow, which has to be one that the record and any captions are about.
pub fn Watch.subject(self, world: Migration) -> Traveler? {
  claim if result is some(one) {
    one.flock == @flock
  } else {
    every one in world.travelers { one.flock != @flock }
  }

  world.nearest_to_nest(@flock)
}

pub fn Watch.showing(self, now: Int) -> Showing? {
  Showing { lesson: try @lesson, nest: migration.nest_on(@flock).at, age: @age(now) }
}
