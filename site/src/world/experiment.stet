// One flock, watched beside its twins from the morning that it hatches until every journey ends.
import ./clock
import ./fan { Fan }
import ./migration { Migration }
import ./record { Record, Row }
import ./trails
import ./tricks { Tricks }
import ./twins { Twins }

// There are no `twins` before the morning. `at_dusk` is the tricks in the latest tick of dusk.
pub type Experiment {
  pub readonly record: Record,
  pub readonly twins: Twins? = none,
  at_dusk: Tricks = Tricks {},
}

// It's about the flock of the next day.
pub fn Experiment.new(now: Int) -> Experiment {
  Experiment { record: Record { day: clock.day_of(now) + 1 } }
}

// The tick in which its flock hatches.
pub fn Experiment.morning(self) -> Int { @record.day * clock.ticks_per_day }

pub fn Experiment.is_running(self) -> Bool { @record.status == :running }

// Takes the real world through one tick, and the twins' world with it.
pub fn Experiment.step(edit self, edit world: Migration, tricks: Tricks) {
  @step_twins(world)
  world.step(tricks)
  @observe(world, tricks)
}

fn Experiment.step_twins(edit self, world: Migration) {
  if world.tick == @morning() { @twins = Twins(world) }
  if @is_running() and edit @twins is some(control) { control.step(world.weather) }

  // Their world stands still once the experiment is finished, and is kept while their trails fade.
  idle_ticks = world.tick - (@twins?.world.tick else return)
  if idle_ticks > trails.days_kept * clock.ticks_per_day { @twins = none }
}

fn Experiment.observe(edit self, world: Migration, tricks: Tricks) {
  if not @is_running() { return }
  control = @twins else return
  flock = @record.day

  time = clock.time_of_day(world.tick)
  if time == clock.night_begins { @at_dusk = tricks }
  if time == clock.midnight {
    (birds, twins) = (fan_of(world, flock), fan_of(control.world, flock))
    @record.rows.push(Row { birds, twins, at_dusk: @at_dusk, at_midnight: tricks })
  }

  @record.birds.follow(world, flock)
  @record.twins.follow(control.world, flock)
  if @record.birds.on_the_way + @record.twins.on_the_way == 0 { @record.status = :finished }
}

fn fan_of(world: Migration, flock: Int) -> Fan {
  fliers = world.members_of(flock).filter(one => one.is_flying())
  Fan { headings: fliers.map(one => one.bird.heading) }
}
