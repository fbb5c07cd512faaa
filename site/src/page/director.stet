// Runs experiments and lessons: it starts them, does what's due at each tick, and ends them.
import ../world/clock
import ../world/migration { age_when_seen }
import ./following
import ./lessons { Lesson }
import ./open_record
import ./playback
import ./state
import ./watch { Watch }

pub var is_one_dusk_only = true

// A lesson's experiment goes on once the lesson is over, but is no longer watched.
var watch: Watch? = none

pub live lesson = @watch?.lesson
pub live showing = @watch?.showing(state.world.tick)
pub live speed = @watch?.speed(state.world.tick) else 1.0
pub live is_hurrying = @watch?.is_hurrying(state.world.tick) else false
pub live is_experimenting = state.notebook.latest?.is_running() else false

pub live is_setting_up =
  @lesson is none and @watch?.age(state.world.tick) == age_when_seen and playback.pace == :paused

pub fn set_one_dusk_only(is_on: Bool) { @is_one_dusk_only = is_on }

pub fn begin_experiment() {
  end_lesson()
  begin(Watch(none, state.world.tick))
}

pub fn begin_lesson(chosen: Lesson) {
  state.suspend_weather()
  begin(Watch(chosen, state.world.tick))
}

fn begin(next: Watch) {
  @watch = next
  state.remove_tricks()
  state.begin_record()
  open_record.open(next.flock)
  playback.set_pace(:normal)
}

// A lesson goes on without its experiment.
pub fn end_experiment() {
  state.end_record()
  if @lesson is none { @watch = none }
}

pub fn end_lesson() {
  state.take_back(@showing else return)
  state.resume_weather()
  @watch = none
}

pub fn keep_watch() {
  watched = @watch else return
  age = watched.age(state.world.tick)
  if age == age_when_seen { following.follow(watched.subject(state.world)?.id) }

  if @showing is some(shown) {
    state.direct(shown)
    if shown.is_over() { end_lesson() }
  } else if age == age_when_seen {
    playback.halt()
  } else if age == clock.night_begins and @is_one_dusk_only {
    state.remove_tricks()
  }
}
