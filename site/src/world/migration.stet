// Every bird that's on its way. A new flock fledges in the north each morning.
import shading { Vec2 }
import ./calls { Caller, Chorus }
import ./clock
import ./stops { Stop }
import ./trails { Stroke, Trails }
import ./traveler { Fate, Scene, Traveler }
import ./tricks { Tricks }
import ./weather { Weather }

pub const flock_size = 80

// A flock hatches during the first tick of its day, so it's there to be seen once that's over.
pub const age_when_seen = 1

// Where and when one journey ended, and how far the bird had flown.
pub data Ending { at: Vec2, fate: Fate, tick: Int, flock: Int, miles: Int }

pub data Tally { fledged: Int = 0, arrived: Int = 0, stayed: Int = 0, drowned: Int = 0 }

// `endings` has only those of the last two days.
pub type Migration {
  pub weather: Weather,
  pub readonly tick: Int = 0,
  pub readonly travelers: List<Traveler> = [],
  pub readonly endings: List<Ending> = [],
  pub readonly trails: Trails = Trails(),
  pub readonly tally: Tally = Tally {},
}
  // So no bird that's already here can pass for a fledgling in `step`.
  claim every one in @travelers { one.id < @tally.fledged }

pub fn Migration.new(has_weather: Bool = false) -> Migration {
  Migration { weather: Weather(has_weather) }
}

pub fn Migration.step(edit self, tricks: Tricks) {
  claim @tick == old @tick + 1
  claim every one in @travelers { one.sensed_fairly(@weather, old @tick) }

  // No trick and no bird changes the weather.
  claim weather.after_step(old @weather, old @tick) is some(drifted)
    and identical(@weather, drifted)

  // Whatever the tricks, each bird but a fledgling carries on from where it was.
  claim every one in @travelers {
    one.id >= old @tally.fledged
      or any before in old @travelers { one.follows_from(before, old @tick) }
  }

  if clock.time_of_day(@tick) == 0 { @begin_day() }
  @weather.step(@tick)

  scene = Scene { tick: @tick, tricks, weather: @weather, chorus: @chorus() }
  var finished = List<Int>()
  spec waiting = @travelers
  for k, edit traveler in @travelers {
    invariant every done in 0..k { @travelers[done].follows_from(waiting[done], @tick) }

    fate = traveler.step(scene) else continue
    finished.push(traveler.id)
    (flock, miles) = (traveler.flock, traveler.bird.body.miles_flown)
    @endings.push(Ending { at: traveler.at(), fate, tick: @tick, flock, miles })
    @tally.count(fate)
  }

  if not finished.is_empty() { @travelers.retain(traveler => not finished.has(traveler.id)) }
  @tick += 1
  if @tick % trails.ticks_per_stroke == 0 { @extend_trails() }
}

pub fn after_step(before: Migration, tricks: Tricks) -> Migration? {
  var after = before
  after.step(tricks)
  after
}

// Every bird hears the calls as they were before any of them moved, so their order doesn't matter.
fn Migration.chorus(self) -> Chorus {
  if clock.phase_of(@tick) != :night { return Chorus([]) }
  migrating = @travelers.filter(one => one.is_flying() and not one.bird.seeks_land(:night))
  Chorus(migrating.map(one => Caller { id: one.id, at: one.at(), heading: one.bird.heading }))
}

fn Migration.extend_trails(edit self) {
  claim @tick == old @tick and identical(@weather, old @weather)
  claim @travelers.size == old @travelers.size
  claim every k, one in @travelers {
    one.id == (old @travelers)[k].id
      and one.bird == (old @travelers)[k].bird
      and identical(one.was_at, (old @travelers)[k].was_at)
  }

  var strokes = List<Stroke>()
  for edit traveler in @travelers { strokes.push(traveler.next_stroke(@tick) else continue) }
  @trails.add(@tick, strokes)
}

// One meal for a whole flock, between two ticks.
pub fn Migration.feed(edit self, flock: Int) {
  claim identical(old self, Migration { ..self, travelers: old @travelers })
  claim @travelers.size == old @travelers.size
  claim every k, one in @travelers { one.follows_meal((old @travelers)[k], flock) }

  // A second helping would feed nobody.
  claim @hungry_in(flock) == 0

  // A meal that nobody would eat can be skipped.
  claim if (old self).hungry_in(flock) == 0 { identical(self, old self) }

  for edit traveler in @travelers {
    if traveler.flock == flock { traveler.eat_its_fill() }
  }
}

pub fn after_meal(before: Migration, flock: Int) -> Migration? {
  var after = before
  after.feed(flock)
  after
}

// How many birds would eat, if this flock were fed now.
pub fn Migration.hungry_in(self, flock: Int) -> Int {
  claim result == @travelers.count(
    one => one.flock == flock and not one.is_flying() and one.bird.body.fat < 480
  )

  @travelers.count(one => one.flock == flock and one.bird.would_eat())
}

// The birds of one flock that are still on their way.
pub fn Migration.members_of(self, flock: Int) -> List<Traveler> {
  @travelers.filter(one => one.flock == flock)
}

// The bird of a flock that's nearest to the middle of its nest.
pub fn Migration.nearest_to_nest(self, flock: Int) -> Traveler? {
  @members_of(flock).min_by(one => (one.at() - nest_on(flock).at).length_squared())
}

pub fn nest_on(day: Int) -> read Stop { stops.nesting_grounds[day % stops.nesting_grounds.size] }

fn Migration.begin_day(edit self) {
  claim @tick == old @tick and identical(@weather, old @weather)
  claim every k, one in @travelers {
    if k < old @travelers.size {
      identical(one, (old @travelers)[k])
    } else {
      one.id >= old @tally.fledged
    }
  }

  today = clock.day_of(@tick)
  for _ in 0..flock_size {
    @travelers.push(Traveler(@tally.fledged, today, nest_on(today).at))
    @tally.fledged += 1
  }

  @endings.retain(ending => clock.day_of(ending.tick) >= today - 2)
}

fn Tally.count(edit self, fate: Fate) {
  match fate {
    :arrived => @arrived += 1
    :stayed => @stayed += 1
    :drowned => @drowned += 1
  }
}
