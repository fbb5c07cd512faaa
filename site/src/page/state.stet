// The world that the page shows, and everything that the viewer can do to it.
import shading { Vec2, vec2 }
import widgets/toasts
import ../world/clock
import ../world/migration { Migration, age_when_seen }
import ../world/notebook { Notebook }
import ../world/record { Record }
import ../world/report { Report }
import ../world/tricks { Magnet, Tricks, farthest_slide }
import ../world/weather { Kind }
import ./lessons { Lesson }
import ./watch { Watch }

// The page opens late in the seventh night, when there are flocks all the way south, and one of
// them has spent the dusk on top of the magnet.
const opening_tick = 6 * clock.ticks_per_day + 160
pub const opening_tricks = Tricks { magnet: Magnet { at: vec2(630, 600), turn: 120 } }

pub table Pace | label: Str     | speed: F64 {
  paused       | "Pause"        | 0.0
  normal       | "Play"         | 1.0
  fast         | "Fast forward" | 4.0
}

pub var pace: Pace = if Window.matches_media("(prefers-reduced-motion: reduce)") {
  :paused
} else {
  :normal
}

pub var world = opening_world()
pub var tricks = opening_tricks

// While the magnet is off the map, it has the turn that the viewer last gave it.
var chosen_turn = 120
pub live magnet_turn = @tricks.magnet?.turn else @chosen_turn

// The part of the next tick that has gone by.
var progress = 0.0

pub fn opening_world() -> Migration {
  var fresh = Migration(has_weather: true)
  for tick in 0..opening_tick { fresh.step(tricks_before_opening(clock.day_of(tick))) }
  fresh
}

// An earlier flock was tricked too, so that there's a fan on the map that's recovering.
table tricks_before_opening(day: Int) -> Tricks {
  5    => Tricks { magnet: Magnet { at: vec2(1130, 180), turn: -120 } }
  6    => opening_tricks
  else => Tricks {}
}

// ## The bird that's followed

var followed_id = nearest_id(vec2(665, 670))

pub live report: Report? = @world.travelers
  .first_where(one => one.id == @followed_id)
  .map(one => Report.on(one, @world, @tricks))

fn nearest_id(at: Vec2) -> Int? {
  @world.travelers.min_by(one => (one.at() - at).length_squared())?.id
}

pub fn follow_nearest(at: Vec2) { @followed_id = nearest_id(at) }

// The flocks are taken from the newest to the oldest, and then round again.
pub fn follow_next_flock() {
  flock = @report?.traveler.flock else 0
  @followed_id =
    (@world.travelers.last_where(one => one.flock < flock) else @world.travelers.last())?.id
}

// When one journey ends, the page takes up the newest.
fn keep_following() {
  if not @world.travelers.any(one => one.id == @followed_id) {
    @followed_id = @world.travelers.last()?.id
  }
}

// ## Feeding

pub live can_feed =
  @report is some(report) and @notebook.eaters(@world, report.traveler.flock) is not none

pub fn feed_flock() {
  flock = @report?.traveler.flock else return
  eaters = @notebook.feed(edit @world, flock) else return
  match eaters {
    :birds(count) => toasts.show("Fed {count.with_noun("bird", "birds")}.")
    :twins(count) => toasts.show("Fed {count.with_noun("twin", "twins")}.")
  }
}

// ## Time

pub fn time() -> F32 { F32(F64(@world.tick) + @progress) }

pub fn set_pace(chosen: Pace) { @pace = chosen }

fn speed() -> F64 { @pace.speed * (@watch?.speed(@world.tick) else 1.0) }

task run {
  var last_frame = await Window.next_frame()
  loop {
    now = await Window.next_frame()

    // A hidden tab gets no frames, so the gap is limited.
    @progress += min(now - last_frame, 250.0) / 1000.0 * clock.ticks_per_second * speed()
    last_frame = now
    while @progress >= 1.0 {
      @progress -= 1.0
      @notebook.step(edit @world, @tricks)
      keep_following()
      keep_watch()
    }
  }
}

// ## Tricks and weather

pub fn slide_sunset(degrees: Int) {
  @tricks.sunset = degrees.clamp(-farthest_slide, farthest_slide)
}

pub fn turn_stars(degrees: Int) { @tricks.stars = degrees }

pub fn move_magnet(at: Vec2) { @tricks.magnet = Magnet { at, turn: @magnet_turn } }

pub fn turn_magnet(degrees: Int) {
  @chosen_turn = degrees
  if edit @tricks.magnet is some(magnet) { magnet.turn = degrees }
}

pub fn remove_tricks() { @tricks = Tricks {} }

pub fn paint(kind: Kind, at: Vec2) { @world.weather.paint(kind, at) }

// A lesson needs a clear sky, and the viewer gets this back when it's over.
var wants_weather = true

pub fn set_changeable_weather(is_on: Bool) {
  @wants_weather = is_on
  @world.weather.set_changeable(is_on)
}

// ## Experiments and lessons

pub var notebook = Notebook()
pub var is_one_dusk_only = true

// A lesson's experiment goes on once the lesson is over, but is no longer watched.
var watch: Watch? = none

pub live lesson = @watch?.lesson
pub live showing = @watch?.showing(@world.tick)
pub live is_experimenting = @notebook.latest?.is_running() else false
pub live is_hurrying = @watch?.is_hurrying(@world.tick) else false

pub live is_setting_up =
  @lesson is none and @watch?.age(@world.tick) == age_when_seen and @pace == :paused

pub fn begin_experiment() {
  end_lesson()
  watch_next_flock(none)
}

pub fn begin_lesson(chosen: Lesson) {
  @world.weather.set_changeable(false)
  watch_next_flock(chosen)
}

fn watch_next_flock(chosen: Lesson?) {
  remove_tricks()
  @watch = Watch(chosen, @world.tick)
  @notebook.begin_experiment(@world.tick)
  @open_day = @notebook.latest?.record.day
  @pace = :normal
}

// A lesson goes on without its experiment.
pub fn end_experiment() {
  @notebook.end_experiment()
  if @lesson is none { @watch = none }
}

pub fn end_lesson() {
  ended = @showing else return
  ended.take_back(edit @tricks)
  @watch = none
  if @wants_weather { @world.weather.set_changeable(true) }
}

pub fn set_one_dusk_only(is_on: Bool) { @is_one_dusk_only = is_on }

fn keep_watch() {
  watched = @watch else return
  age = watched.age(@world.tick)
  if age == age_when_seen { @followed_id = watched.subject(@world)?.id }

  if @showing is some(shown) {
    shown.direct(edit @world, edit @tricks)
    if shown.is_over() { end_lesson() }
  } else if age == age_when_seen {
    @pace = :paused
    @progress = 0.0  // The rest of this frame's ticks are left undone.
  } else if age == clock.night_begins and @is_one_dusk_only {
    remove_tricks()
  }
}

// ## The record that's open

var open_day: Int? = none

// A new experiment's record is open before it has the row that puts it in the notebook.
pub live shown_record: Record? = if @notebook.latest?.record.day == @open_day {
  @notebook.latest?.record
} else {
  @notebook.records().first_where(record => record.day == @open_day)
}

pub fn open_record(day: Int?) { @open_day = day }
