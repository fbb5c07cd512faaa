// One flock, watched beside its twins from the morning that it hatches until every journey ends.
import ./clock
import ./fan { Fan }
import ./migration { Migration }
import ./record { Record, Row }
import ./trails
import ./tricks { Tricks }
import ./twins { Twins }
import ./weather

// There are no `twins` before the morning. `at_dusk` is the tricks in the latest tick of dusk.
pub type Experiment {
  pub readonly record: Record,
  pub readonly twins: Twins? = none,
  at_dusk: Tricks = Tricks {},
}

// It's about the flock of the next day.
pub fn Experiment.new(now: Int) -> Experiment {
  Experiment { record: Record { day: clock.day_of(now) + 1 } }
}

// The tick in which its flock hatches.
pub fn Experiment.morning(self) -> Int { @record.day * clock.ticks_per_day }

pub fn Experiment.is_running(self) -> Bool { @record.status == :running }

// Takes the real world through one tick, and the twins' world with it.
pub fn Experiment.step(edit self, edit world: Migration, tricks: Tricks) {
  claim if migration.after_step(old world, tricks) is some(unwatched) {
    identical(world, unwatched)
  }

  claim weather.after_step(old world.weather, old world.tick) is some(drifted)
    and identical(world.weather, drifted)

  // A row is added at each midnight of the flock's life, and stays as it was written.
  claim @record.day == old @record.day
  claim every k, row in old @record.rows { identical(@record.rows[k], row) }
  claim @record.rows.size - old @record.rows.size
    == if old @is_running() and @twins is not none and world.tick.floor_mod(200) == 125 {
      1
    } else {
      0
    }

  claim if not old @is_running() { identical(@record, old @record) }

  // It's finished just when no bird of the flock and no twin is left.
  claim if old @is_running() and @twins is some(control) {
    (@record.status == :finished)
      == (has_none(world, @record.day) and has_none(control.world, @record.day))
  }

  @step_twins(world)
  world.step(tricks)
  @observe(world, tricks)
}

spec fn has_none(world: Migration, flock: Int) -> Bool {
  every one in world.travelers { one.flock != flock }
}

// A meal isn't a trick, so the twins' world gets it too. That goes for any flock's, since the twins
// hear whichever birds it lets fly.
pub fn Experiment.feed(edit self, edit world: Migration, flock: Int) {
  claim if migration.after_meal(old world, flock) is some(fed) { identical(world, fed) }
  claim identical(old self, Experiment { ..self, twins: old @twins })

  // The twins' meal depends on nothing in the real world, so no trick can reach them by it.
  claim (@twins is none) == (old @twins is none)
  claim if @is_running()
      and old @twins is some(before)
      and migration.after_meal(before.world, flock) is some(fed) {
    @twins is some(control) and identical(control.world, fed)
  }

  world.feed(flock)
  if @is_running() and edit @twins is some(control) { control.feed(flock) }
}

// How many in the twins' world would eat, if this flock were fed now.
pub fn Experiment.hungry_twins_in(self, flock: Int) -> Int {
  if @is_running() and @twins is some(control) { control.world.hungry_in(flock) } else { 0 }
}

fn Experiment.step_twins(edit self, world: Migration) {
  if world.tick == @morning() { @twins = Twins(world) }
  if @is_running() and edit @twins is some(control) { control.step(world.weather) }

  // Their world stands still once the experiment is finished, and is kept while their trails fade.
  idle_ticks = world.tick - (@twins?.world.tick else return)
  if idle_ticks > trails.days_kept * clock.ticks_per_day { @twins = none }
}

fn Experiment.observe(edit self, world: Migration, tricks: Tricks) {
  if not @is_running() { return }
  control = @twins else return
  flock = @record.day

  time = clock.time_of_day(world.tick)
  if time == clock.night_begins { @at_dusk = tricks }
  if time == clock.midnight {
    (birds, twins) = (fan_of(world, flock), fan_of(control.world, flock))
    @record.rows.push(Row { birds, twins, at_dusk: @at_dusk, at_midnight: tricks })
  }

  @record.birds.follow(world, flock)
  @record.twins.follow(control.world, flock)
  if @record.birds.on_the_way + @record.twins.on_the_way == 0 { @record.status = :finished }
}

fn fan_of(world: Migration, flock: Int) -> Fan {
  fliers = world.members_of(flock).filter(one => one.is_flying())
  Fan { headings: fliers.map(one => one.bird.heading) }
}
