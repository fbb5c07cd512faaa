// One bird's day: it feeds, compares its compasses at dusk, flies through the night and lands at
// dawn. Only `step` and `eat_its_fill` change a Bird, so their claims cover a bird's whole life.
import ./angle { Angle, degree, gap }
import ./body { Body, Place, mile }
import ./mind { Mind, Opinion, after_comparing }
import ./senses { Conditions, Cue, Phase, Senses, Sky }

pub const miles_per_step = 2

// A bird leaves with enough fat for a night's flight, and a reserve for finding somewhere to land.
const reserve = 160
pub const fat_to_depart = 180 + reserve

// Where a bird can see to land: right below it, some way off, or nowhere.
pub type Landfall = here | toward(Angle) | out_of_sight

// All that the world offers one bird at one moment.
pub data Surroundings {
  sky: Sky = Sky {},
  conditions: Conditions,
  // The way that the travelers within earshot are flying.
  calls: Opinion? = none,
  food: u8 = 0,
  is_time_to_leave: Bool = false,
  landfall: Landfall = :here,
}

// `leaning` is the inherited direction that this bird wants to fly in, measured from its south.
// `senses` and `landfall` are what it could make out in its last step.
pub type Bird {
  pub readonly body: Body,
  pub readonly mind: Mind,
  pub readonly leaning: Angle,
  pub readonly heading: Angle,
  pub readonly senses: Senses = Senses {},
  pub readonly landfall: Landfall = :here,
}

pub fn Bird.new(at: Place, mind: Mind, leaning: Angle, heading: Angle) -> Bird {
  Bird { body: Body(at), mind, leaning, heading }
}

pub fn Bird.step(edit self, around: Surroundings) {
  claim @senses == senses.sense(around.sky, around.conditions) and @leaning == old @leaning

  // It learns only on the ground at dusk, so what it has learned outlasts whatever taught it.
  claim if old @body.is_flying or around.conditions.phase != :dusk { @mind == old @mind }
  claim every cue: Cue {
    if not around.conditions.shows(cue) { @mind.compass(cue) == old @mind.compass(cue) }
  }

  // When it does learn, it's by comparing what it senses, so mind_proofs.stet's rules apply.
  claim if not old @body.is_flying and around.conditions.phase == :dusk {
    @mind == after_comparing(old @mind, senses.sense(around.sky, around.conditions))
  }

  // What it has learned steers it. Alone by night, it turns toward its corrected south, give or
  // take its leaning.
  claim if old @body.is_flying
      and not (old self).seeks_land(around.conditions.phase)
      and around.calls is none
      and @mind.opinion(@senses) is some(own) {
    turns_toward(old @heading, @heading, own.south + @leaning)
  }

  // In company, it turns toward some way between that one and the way of the calls that it hears.
  claim if old @body.is_flying
      and not (old self).seeks_land(around.conditions.phase)
      and around.calls is some(heard) {
    own = @mind.opinion(@senses).map(opinion => angle.wrap(opinion.south + @leaning))
    @wish(heard) is some(way)
      and turns_toward(old @heading, @heading, way)
      and angle.is_between(own else heard.south, way, heard.south)
  }

  // Nothing else tells it the way. With no land in sight, it turns back by that same south, and
  // with nothing at all to go by, it doesn't turn.
  claim if (old self).seeks_land(around.conditions.phase)
      and @body.is_flying
      and around.landfall == :out_of_sight
      and @mind.opinion(@senses) is some(own) {
    turns_toward(old @heading, @heading, own.south + @leaning + angle.half_turn)
  }

  claim if @mind.opinion(@senses) is none
      and around.calls is none
      and around.landfall is not :toward(_) {
    @heading == old @heading
  }

  // It gains fat only while it stays still on the ground, and moves only by spending some.
  claim if @body.fat > old @body.fat { not old @body.is_flying and @body.at == old @body.at }
  claim @body.fat_gained - old @body.fat_gained
    == if around.conditions.phase == :day and not old @body.is_flying {
      min(Int(around.food), body.most_fat - old @body.fat)
    } else {
      0
    }

  claim {
    miles = @body.miles_flown - old @body.miles_flown
    0 <= miles <= miles_per_step
      and (if miles == 0 { @body.at == old @body.at } else { @body.fat == old @body.fat - miles })
  }

  // It never gets farther than the miles that it has paid for.
  claim {
    paces = (@body.miles_flown - old @body.miles_flown) * mile
    (east, south) = (@body.at.east - old @body.at.east, @body.at.south - old @body.at.south)
    east * east + south * south <= paces * paces
  }

  @senses = senses.sense(around.sky, around.conditions)
  @landfall = around.landfall
  if @body.is_flying { @fly(around) } else { @rest(around) }
}

// All fat is gained at stops, so a bird in the air has to go without.
pub fn Bird.would_eat(self) -> Bool { not @body.is_flying and @body.fat < body.most_fat }

pub fn Bird.eat_its_fill(edit self) {
  claim @is_fed_from(old self)

  @body.feed(body.most_fat)
}

// This is the same bird after a meal. It's full if it was on the ground, and nothing else is new.
pub spec fn Bird.is_fed_from(self, before: Bird) -> Bool {
  (was, now) = (before.body, @body)
  now.fat == (if was.is_flying { was.fat } else { 480 })
    and (now.at, now.is_flying, now.miles_flown) == (was.at, was.is_flying, was.miles_flown)
    and before == Bird { ..self, body: was }
}

spec fn turns_toward(was: Angle, now: Angle, way: Int) -> Bool {
  goal = angle.wrap(way)
  gap(now, goal) < gap(was, goal) or gap(now, goal) < degree
}

// The way that its own compasses and its neighbors' calls, between them, tell it to go. The less it
// trusts its compasses, the more the calls count.
pub fn Bird.wish(self, calls: Opinion?) -> Angle? {
  own = @mind.opinion(@senses)
    .map(opinion => Opinion { ..opinion, south: angle.wrap(opinion.south + @leaning) })
  mind.merge(own, calls)?.south
}

// A bird migrates only by night, and only until it's down to its reserve.
pub fn Bird.seeks_land(self, phase: Phase) -> Bool {
  // The figure is README.md's, so that `reserve` can't grow unnoticed.
  claim result == (@body.is_flying and not (phase == :night and @body.fat > 160))

  @body.is_flying and (phase != :night or @body.fat <= reserve)
}

fn Bird.rest(edit self, around: Surroundings) {
  match around.conditions.phase {
    :day => @body.feed(around.food)
    :dusk => {
      @mind.compare(@senses)
      @turn_toward(@wish(none))
    }
    :night if around.is_time_to_leave and @body.fat >= fat_to_depart => {
      // With no cue to go by and nobody to follow, it waits.
      if @wish(around.calls) is not none { @body.take_off() }
    }
    else => {}
  }
}

fn Bird.fly(edit self, around: Surroundings) {
  seeks_land = @seeks_land(around.conditions.phase)
  if @body.fat == 0 or (seeks_land and @landfall == :here) {
    @body.land()
    return
  }

  @turn_toward(if seeks_land { @way_to_land() } else { @wish(around.calls) })
  for _ in 0..miles_per_step { @body.fly_mile(@heading) }
}

// With no land in sight, all that it has is its own compasses, and it turns back by those.
fn Bird.way_to_land(self) -> Angle? {
  if @landfall is :toward(land) { return land }
  angle.wrap((try @wish(none)) + angle.half_turn)
}

// With nothing to turn toward, it holds its course.
fn Bird.turn_toward(edit self, goal: Angle?) {
  if goal is some(direction) { @heading = angle.blend(@heading, 5, direction, 1) }
}

pub fn after_step(before: Bird, around: Surroundings) -> Bird? {
  var after = before
  after.step(around)
  after
}

// Nothing about a bird, now or later, depends on where a hidden cue points.
pub proof fn hidden_cues_change_nothing(bird: Bird, around: Surroundings, tricked: Sky) {
  require every cue: Cue {
    if around.conditions.shows(cue) { tricked.reading(cue) == around.sky.reading(cue) }
  }

  claim if after_step(bird, around) is some(plain)
      and after_step(bird, Surroundings { ..around, sky: tricked }) is some(fooled) {
    plain == fooled
  }
}

// Nor does its flight depend on what it sensed a moment ago, or on its correction and trust for a
// cue that's hidden now.
pub proof fn only_present_cues_steer(a: Bird, b: Bird, around: Surroundings) {
  require a.body == b.body and a.leaning == b.leaning and a.heading == b.heading
  require every cue: Cue {
    if around.conditions.shows(cue) { a.mind.compass(cue) == b.mind.compass(cue) }
  }

  claim if after_step(a, around) is some(one) and after_step(b, around) is some(other) {
    one.body == other.body and one.heading == other.heading
  }

  spec sensed = senses.sense(around.sky, around.conditions)
  prove a.mind.opinion(sensed) == b.mind.opinion(sensed)
  prove after_comparing(a.mind, sensed).opinion(sensed)
    == after_comparing(b.mind, sensed).opinion(sensed)
}

// The sight of land is no fourth compass. It teaches nothing, and steers only a bird that's looking
// for somewhere to come down.
pub proof fn land_is_only_for_landing(bird: Bird, around: Surroundings, landfall: Landfall) {
  claim if after_step(bird, around) is some(one)
      and after_step(bird, Surroundings { ..around, landfall }) is some(other) {
    one.mind == other.mind
      and (bird.seeks_land(around.conditions.phase)
        or (one.body == other.body and one.heading == other.heading))
  }
}
