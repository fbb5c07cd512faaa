// True south is nothing special to a bird.
import ./angle { Angle }
import ./bird { Bird, Surroundings, after_step }
import ./mind { Mind, Opinion, after_comparing, merge, stubbornness }
import ./senses { Cue, Senses, Sky }

spec fn turned(way: Angle, by: Angle) -> Angle { angle.wrap(way + by) }

spec fn turned_opinion(opinion: Opinion?, by: Angle) -> Opinion? {
  opinion.map(held => Opinion { ..held, south: turned(held.south, by) })
}

spec fn turned_senses(senses: Senses, by: Angle) -> Senses {
  Senses {
    sunset: senses.sunset.map(way => turned(way, by)),
    stars: senses.stars.map(way => turned(way, by)),
    field: senses.field.map(way => turned(way, by)),
  }
}

spec fn turned_around(around: Surroundings, by: Angle) -> Surroundings {
  Surroundings {
    ..around,
    sky: Sky {
      sunset: turned(around.sky.sunset, by),
      stars: turned(around.sky.stars, by),
      field: turned(around.sky.field, by),
    },
    calls: turned_opinion(around.calls, by),
    landfall: if around.landfall is :toward(way) {
      :toward(turned(way, by))
    } else {
      around.landfall
    },
  }
}

// Turn a bird and all that it can sense and hear by any angle, and it learns just the same, and
// its next heading is turned by just that angle.
pub proof fn no_direction_is_favored(a: Bird, b: Bird, around: Surroundings, by: Angle) {
  require a.body == b.body and a.mind == b.mind and a.leaning == b.leaning
  require b.heading == turned(a.heading, by)

  claim if after_step(a, around) is some(one)
      and after_step(b, turned_around(around, by)) is some(other) {
    other.mind == one.mind and other.heading == turned(one.heading, by)
  }

  spec sensed = senses.sense(around.sky, around.conditions)
  learning_is_unmoved(a.mind, sensed, by)
  if after_step(a, around) is some(one)
      and after_step(b, turned_around(around, by)) is some(other) {
    wishes_turn(one, other, around.calls, by)
    wishes_turn(one, other, none, by)
    turns_to_its_aim(a, around)
    turns_to_its_aim(b, turned_around(around, by))
    prove every way: Angle {
      turned(turned(way, by), -angle.half_turn) == turned(turned(way, -angle.half_turn), by)
    }

    if aim(a, one, around) is some(way) { blends_turn(a.heading, 5, way, 1, by) }
  }
}

// ## The steps of that proof, from a heading down to a needle

// The way that a bird turns toward in one step, if it turns at all.
spec fn aim(before: Bird, after: Bird, around: Surroundings) -> Angle? {
  phase = around.conditions.phase
  if not before.body.is_flying {
    return if phase == :dusk { after.wish(none) } else { none }
  }

  if before.body.fat == 0 { return none }
  if not before.seeks_land(phase) { return after.wish(around.calls) }
  match around.landfall {
    :here => none
    :toward(land) => land
    :out_of_sight => after.wish(none).map(way => turned(way, -angle.half_turn))
  }
}

proof fn turns_to_its_aim(before: Bird, around: Surroundings) {
  claim if after_step(before, around) is some(after) {
    after.heading
      == if aim(before, after, around) is some(way) {
        angle.blend(before.heading, 5, way, 1)
      } else {
        before.heading
      }
  }
}

proof fn wishes_turn(a: Bird, b: Bird, calls: Opinion?, by: Angle) {
  require a.mind == b.mind and a.leaning == b.leaning and b.senses == turned_senses(a.senses, by)

  claim b.wish(turned_opinion(calls, by)) == a.wish(calls).map(way => turned(way, by))

  opinions_turn(a.mind, a.senses, by)
  if a.mind.opinion(a.senses) is some(own) {
    spec way = turned(own.south, a.leaning)
    merges_turn(Opinion { ..own, south: way }, calls, by)
  }
}

proof fn turns_are_kept(a: Angle, b: Angle, by: Angle) {
  claim angle.turn(turned(a, by), turned(b, by)) == angle.turn(a, b)
}

proof fn blends_turn(
  a: Angle,
  a_weight: angle.Weight,
  b: Angle,
  b_weight: angle.Weight,
  by: Angle,
) {
  claim angle.blend(turned(a, by), a_weight, turned(b, by), b_weight)
    == turned(angle.blend(a, a_weight, b, b_weight), by)

  turns_are_kept(a, b, by)
}

proof fn merges_turn(a: Opinion?, b: Opinion?, by: Angle) {
  claim merge(turned_opinion(a, by), turned_opinion(b, by)) == turned_opinion(merge(a, b), by)

  if a is some(one) and b is some(other) {
    blends_turn(one.south, one.weight, other.south, other.weight, by)
  }
}

proof fn needles_turn(mind: Mind, senses: Senses, by: Angle) {
  claim every cue: Cue {
    mind.needle(cue, turned_senses(senses, by))
      == mind.needle(cue, senses).map(way => turned(way, by))
  }
}

spec fn vote(mind: Mind, cue: Cue, senses: Senses) -> Opinion? {
  mind.needle(cue, senses).map(south => Opinion { south, weight: mind.compass(cue).trust })
}

proof fn opinions_turn(mind: Mind, senses: Senses, by: Angle) {
  claim mind.opinion(turned_senses(senses, by)) == turned_opinion(mind.opinion(senses), by)

  needles_turn(mind, senses, by)
  spec stars = vote(mind, :stars, senses)
  spec field = vote(mind, :field, senses)
  merges_turn(stars, field, by)
  merges_turn(vote(mind, :sunset, senses), merge(stars, field), by)
}

proof fn learning_is_unmoved(mind: Mind, senses: Senses, by: Angle) {
  claim after_comparing(mind, turned_senses(senses, by)) == after_comparing(mind, senses)

  compasses_are_unmoved(mind, senses, :sunset, by)
  compasses_are_unmoved(mind, senses, :stars, by)
  compasses_are_unmoved(mind, senses, :field, by)
}

proof fn agreement_is_unmoved(mind: Mind, senses: Senses, a: Cue, b: Cue, by: Angle) {
  claim mind.agree(a, b, turned_senses(senses, by)) == mind.agree(a, b, senses)

  needles_turn(mind, senses, by)
  if mind.needle(a, senses) is some(one) and mind.needle(b, senses) is some(other) {
    turns_are_kept(one, other, by)
  }
}

proof fn approaches_turn(from: Angle, goal: Angle, by: Angle) {
  claim angle.approach(turned(from, by), turned(goal, by), stubbornness)
    == turned(angle.approach(from, goal, stubbornness), by)

  turns_are_kept(from, goal, by)
}

proof fn compasses_are_unmoved(mind: Mind, senses: Senses, cue: Cue, by: Angle) {
  spec moved = turned_senses(senses, by)
  claim after_comparing(mind, moved).compass(cue).trust
    == after_comparing(mind, senses).compass(cue).trust
  claim after_comparing(mind, moved).compass(cue).correction
    == after_comparing(mind, senses).compass(cue).correction

  needles_turn(mind, senses, by)
  prove every other: Cue {
    mind.agree(cue, other, moved) == mind.agree(cue, other, senses)
  } by {
    agreement_is_unmoved(mind, senses, cue, other, by)
  }

  prove mind.teacher_of(cue, moved) == mind.teacher_of(cue, senses)
  if mind.teacher_of(cue, senses) is some(teacher)
      and mind.needle(teacher, senses) is some(goal)
      and mind.needle(cue, senses) is some(was)
      and senses.reading(cue) is some(reading) {
    approaches_turn(was, goal, by)
    turns_are_kept(reading, angle.approach(was, goal, stubbornness), by)
  }
}
