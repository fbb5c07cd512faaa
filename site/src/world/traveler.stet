// A bird on the map. This works out what the world offers it, and the rules decide what it does.
import math { tau }
import shading { Vec2, direction, noise, sqrt, vec2 }
import ../rules/angle { Angle }
import ../rules/bird { Bird, Landfall, Surroundings }
import ../rules/body { Place, mile }
import ../rules/mind { Mind, Trust, after_comparing }
import ../rules/senses { Cue, Senses, Sky }
import ./calls { Chorus }
import ./clock
import ./continent
import ./stops
import ./trails { Steering, Stroke }
import ./tricks { Tricks }
import ./weather { Weather }

// A bird that's still on its way after this many days spends the winter where it is.
const season_days = 14

// A flock streams away over the first second of the night, each bird at its own moment. One that's
// fed just too late for that can leave until three seconds in, and then waits for the next night.
const ticks_to_stream_away: F32 = 1 * clock.ticks_per_second
const ticks_to_leave: F32 = 3 * clock.ticks_per_second

pub type Fate = arrived | stayed | drowned

// What all the birds share in one tick.
pub data Scene { tick: Int, tricks: Tricks, weather: read Weather, chorus: Chorus }

// A flock is known by the day that it set out. `was_at` is where the bird was a tick ago,
// `trail_end` is where its last stroke ended, and `steering` is what it last flew by.
pub type Traveler {
  pub readonly id: Int,
  pub readonly flock: Int,
  pub readonly bird: Bird,
  pub readonly was_at: Vec2,
  pub readonly trail_end: Vec2,
  pub readonly steering: Steering = Steering {},
  food: u8,
}

// What makes each bird an individual. Adding one, or changing their order, changes every bird.
type Quirk =
  | perch_bearing
  | perch_distance
  | sunset_trust
  | stars_trust
  | field_trust
  | leaning
  | lateness
  | first_heading

const quirk_count = Quirk.all.size

// A quirk is a number from 0.0 to 1.0.
fn quirk(id: Int, which: Quirk) -> F32 { shading.random(id *% quirk_count +% Int(which)) }

// Each bird takes the same spot in every roost.
fn perch(id: Int) -> Vec2 {
  direction(quirk(id, :perch_bearing) * tau) * (sqrt(quirk(id, :perch_distance)) * stops.radius)
}

fn inborn_trust(id: Int, which: Quirk) -> Trust {
  (400 + quirk(id, which) * 450).to_int_clamped(400, 850)
}

pub fn Traveler.new(id: Int, flock: Int, nest: Vec2) -> Traveler {
  claim result.id == id and result.bird.body.fat_gained == 0 and not result.is_flying()
  claim every cue: Cue { result.bird.mind.compass(cue).correction == 0 }

  paces = (nest + perch(id)) * mile
  place = Place { east: paces.x.to_int_clamped(), south: paces.y.to_int_clamped() }
  at = in_miles(place)
  mind = Mind(
    inborn_trust(id, :sunset_trust),
    inborn_trust(id, :stars_trust),
    inborn_trust(id, :field_trust),
  )
  leaning = tenths((quirk(id, :leaning) - 0.5) * 44)
  heading = tenths(quirk(id, :first_heading) * 360)
  Traveler {
    id,
    flock,
    bird: Bird(place, mind, leaning, heading),
    was_at: at,
    trail_end: at,
    food: stops.food_at(at),
  }
}

fn tenths(degrees: F32) -> Angle { angle.from_radians(degrees.to_radians()) }

fn in_miles(place: Place) -> Vec2 { vec2(F32(place.east), F32(place.south)) / mile }

pub fn Traveler.at(self) -> Vec2 { in_miles(@bird.body.at) }

// Where to draw the bird, when this much of a tick has gone by.
pub fn Traveler.seen_at(self, progress: F32) -> Vec2 { @was_at.mix(@at(), progress) }

pub fn Traveler.is_flying(self) -> Bool { @bird.body.is_flying }

// In its last step, the bird sensed just the cues that the hour and the weather over it allowed.
pub spec fn Traveler.sensed_fairly(self, weather: Weather, tick: Int) -> Bool {
  (senses, phase) = (@bird.senses, clock.phase_of(tick))
  senses.has(:sunset) == (phase == :dusk and not weather.hangs_over(@was_at, :haze))
    and senses.has(:stars) == (phase is :dusk | :night and not weather.hangs_over(@was_at, :cloud))
    and senses.has(:field) == not weather.hangs_over(@was_at, :aurora)
}

// This is the same bird a tick later. It has kept all that it had learned, unless it was on the
// ground at dusk, when it compared what it sensed just once. It has gone no farther than it paid
// for, and has fed only on the ground by day. If it rested and sensed nothing, it hasn't turned.
pub spec fn Traveler.follows_from(self, before: Traveler, tick: Int) -> Bool {
  (was, now) = (before.bird.body, @bird.body)
  (east, south) = (now.at.east - was.at.east, now.at.south - was.at.south)
  paid_for = max(was.fat - now.fat, 0) * mile
  could_learn = clock.phase_of(tick) == :dusk and not was.is_flying
  could_feed = clock.phase_of(tick) == :day and not was.is_flying
  @id == before.id
    and @bird.mind
      == (if could_learn {
        after_comparing(before.bird.mind, @bird.senses)
      } else {
        before.bird.mind
      })
    and (was.is_flying or @bird.senses != Senses {} or @bird.heading == before.bird.heading)
    and east * east + south * south <= paid_for * paid_for
    and (now.fat <= was.fat or not was.is_flying)
    and (if could_feed {
      now.fat_gained >= was.fat_gained
    } else {
      now.fat_gained == was.fat_gained
    })
}

// Returns the bird's fate, if its journey ends with this tick.
pub fn Traveler.step(edit self, scene: Scene) -> Fate? {
  // One step is all that happens to the bird, so bird.stet's rules hold on the map too.
  claim if bird.after_step(old @bird, (old self).surroundings(scene)) is some(stepped) {
    @bird == stepped
  }

  claim identical(@was_at, (old self).at()) and @sensed_fairly(scene.weather, scene.tick)
  claim @follows_from(old self, scene.tick) and @flock == old @flock

  // A journey ends just when README.md says that it does.
  claim if @is_flying() {
    result is none
  } else if old @is_flying() and not continent.is_land(@at()) {
    result == Fate.drowned
  } else if old @is_flying() and @at().y > continent.winter_line {
    result == Fate.arrived
  } else if clock.day_of(scene.tick) - @flock >= 14 {
    result == Fate.stayed
  } else {
    result is none
  }

  // No bird comes down on water while it could still fly.
  claim if result == Fate.drowned { @bird.body.fat == 0 }

  was_flying = @is_flying()
  @was_at = @at()
  @bird.step(@surroundings(scene))
  if @is_flying() {
    @steering = Steering.of(@bird, scene.tick)
    return none
  }

  if was_flying {
    if not continent.is_land(@at()) { return Fate.drowned }
    if @at().y > continent.winter_line { return Fate.arrived }
    @food = stops.food_at(@at())
  }

  if clock.day_of(scene.tick) - @flock >= season_days { Fate.stayed } else { none }
}

pub fn Traveler.eat_its_fill(edit self) { @bird.eat_its_fill() }

// This is the same bird after a meal for `flock`, which does nothing to a bird of any other.
pub spec fn Traveler.follows_meal(self, before: Traveler, flock: Int) -> Bool {
  identical(before, Traveler { ..self, bird: before.bird })
    and (if before.flock == flock { @bird.is_fed_from(before.bird) } else { @bird == before.bird })
}

// The way that the bird has come since it was last asked, if it has moved.
pub fn Traveler.next_stroke(edit self, tick: Int) -> Stroke? {
  if @trail_end == @was_at { return none }
  from = replace(edit @trail_end, @was_at)
  Stroke { bird: u32.wrap(@id), from, to: @was_at, time: F32(tick), steering: @steering }
}

// This way leads to the bird's perch at a stop that it can see, or to a shore that it can see.
spec fn Traveler.sees_land(self, way: Angle) -> Bool {
  match stops.refuge(@at(), perch: perch(@id)) {
    :stop(stop) => stops.is_in_sight(@at(), stop) and way == bearing(stop + perch(@id) - @at())
    :shore(shore) => stops.is_in_sight(@at(), shore) and way == bearing(shore - @at())
    else => false
  }
}

fn Traveler.surroundings(self, scene: Scene) -> Surroundings {
  claim if result.landfall is :toward(way) { @sees_land(way) }
  claim if result.landfall == :out_of_sight { not continent.is_land(@at()) }
  claim if result.calls is not none { scene.chorus.has_neighbor(@id, @at()) }

  phase = clock.phase_of(scene.tick)
  since_nightfall = F32(clock.time_of_day(scene.tick) - clock.night_begins)
  own_moment = quirk(@id, :lateness) * ticks_to_stream_away
  Surroundings {
    sky: @sky(scene.tick, scene.tricks),
    conditions: scene.weather.conditions(@at(), phase),
    calls: scene.chorus.heard_by(@id, @at()),
    food: @food,
    is_time_to_leave: own_moment <= since_nightfall < ticks_to_leave,
    landfall: if @bird.seeks_land(phase) { @landfall() } else { :here },
  }
}

// No bird reads a cue perfectly. Its errors drift by a few degrees.
pub fn Traveler.sky(self, tick: Int, tricks: Tricks) -> Sky {
  shown = tricks.sky_at(@at())
  Sky {
    sunset: angle.wrap(shown.sunset + @misreading(tick, 0)),
    stars: angle.wrap(shown.stars + @misreading(tick, 1)),
    field: angle.wrap(shown.field + @misreading(tick, 2)),
  }
}

fn Traveler.misreading(self, tick: Int, which: Int) -> Int {
  drift = noise(vec2(F32(tick % 100_000) / 60, F32(@id % 1000 * 3 + which))) - 0.5
  (drift * 14 * angle.degree).to_int_clamped()
}

fn Traveler.landfall(self) -> Landfall {
  match stops.refuge(@at(), perch: perch(@id)) {
    :stop(stop) => :toward(bearing(stop + perch(@id) - @at()))
    :land_below => :here
    :shore(shore) => :toward(bearing(shore - @at()))
    :out_of_sight => :out_of_sight
  }
}

fn bearing(way: Vec2) -> Angle { angle.from_radians((-way.x).atan2(way.y)) }

// A trick on a cue that the hour or the weather hides from a bird does nothing to it.
pub proof fn hidden_tricks_change_nothing(traveler: Traveler, scene: Scene, tricks: Tricks) {
  require tricks.sunset == scene.tricks.sunset
    or clock.phase_of(scene.tick) != :dusk
    or scene.weather.hangs_over(traveler.at(), :haze)
  require tricks.stars == scene.tricks.stars
    or clock.phase_of(scene.tick) is :dawn | :day
    or scene.weather.hangs_over(traveler.at(), :cloud)
  require identical(tricks.magnet, scene.tricks.magnet)
    or scene.weather.hangs_over(traveler.at(), :aurora)

  spec around = traveler.surroundings(scene)
  spec tricked = traveler.surroundings(Scene { ..scene, tricks })
  claim if bird.after_step(traveler.bird, around) is some(plain)
      and bird.after_step(traveler.bird, tricked) is some(fooled) {
    plain == fooled
  }

  bird.hidden_cues_change_nothing(traveler.bird, around, tricked.sky)
}
