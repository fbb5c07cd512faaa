// The rules of a Mind that compare two minds, or one mind before and after it learns.
import ./angle { Angle, degree, gap }
import ./mind { Mind, after_comparing, full_trust, least_trust }
import ./senses { Cue, Senses }

// Two birds that differ only in compasses that they can't read steer alike, and learn alike.
pub proof fn hidden_compasses_have_no_say(a: Mind, b: Mind, senses: Senses, cue: Cue) {
  require every seen: Cue {
    if senses.has(seen) { a.compass(seen) == b.compass(seen) }
  }

  claim a.opinion(senses) == b.opinion(senses)
  claim if senses.has(cue) {
    after_comparing(a, senses).compass(cue) == after_comparing(b, senses).compass(cue)
  }
}

// A bird has no south but its needles'. If all that it can read are near some direction, however
// false, then so is its opinion.
pub proof fn a_shared_error_is_believed(mind: Mind, senses: Senses, error: Angle, spread: Int) {
  require spread < 90 * degree
  require every seen: Cue {
    if mind.needle(seen, senses) is some(needle) { gap(error, needle) <= spread }
  }

  claim if mind.opinion(senses) is some(own) { gap(error, own.south) <= spread }
}

// A correction doesn't fade. Even a false one is kept until another compass contradicts it.
pub proof fn corrections_last_until_contradicted(before: Mind, senses: Senses, cue: Cue) {
  require every other: Cue {
    if senses.has(other) { before.needle(other, senses) == before.needle(cue, senses) }
  }

  claim after_comparing(before, senses).compass(cue).correction == before.compass(cue).correction
}

// A compass that teaches keeps its own correction exactly, and so does any other with no teacher,
// however far apart the needles are.
pub proof fn only_pupils_are_corrected(before: Mind, senses: Senses, cue: Cue) {
  spec teaches = any pupil: Cue { before.teacher_of(pupil, senses) == cue }
  claim if teaches or before.teacher_of(cue, senses) is none {
    after_comparing(before, senses).compass(cue).correction == before.compass(cue).correction
  }
}

// A bird has no way to know the true south, so it can't drift back to it. If every needle that it
// can read is near some direction, however false, then each still is after it has compared them.
pub proof fn a_shared_error_is_kept(
  before: Mind,
  senses: Senses,
  cue: Cue,
  error: Angle,
  spread: Int,
) {
  require spread < 90 * degree
  require every seen: Cue {
    if before.needle(seen, senses) is some(was) { gap(error, was) <= spread }
  }

  claim if after_comparing(before, senses).needle(cue, senses) is some(now) {
    gap(error, now) <= spread
  }

  // A needle either stays where it is, or moves part of the way to another.
  only_pupils_are_corrected(before, senses, cue)
  corrections_close_the_gap(before, senses, cue)
  if before.teacher_of(cue, senses) is some(teacher)
      and before.needle(teacher, senses) is some(goal)
      and before.needle(cue, senses) is some(was)
      and after_comparing(before, senses).needle(cue, senses) is some(now) {
    between_is_as_near(error, spread, was, now, goal)
  }
}

proof fn between_is_as_near(center: Angle, spread: Int, from: Angle, between: Angle, to: Angle) {
  require gap(center, from) <= spread and gap(center, to) <= spread and spread < 90 * degree
  require gap(from, between) + gap(between, to) == gap(from, to)

  claim gap(center, between) <= spread
}

// Trust rises when a compass agrees with another, and falls when it's checked and agrees with none.
pub proof fn trust_follows_agreement(before: Mind, senses: Senses, cue: Cue) {
  spec was = before.compass(cue).trust
  spec now = after_comparing(before, senses).compass(cue).trust
  spec is_checked = senses.has(cue) and (any other: Cue { other != cue and senses.has(other) })
  spec is_backed = any other: Cue { other != cue and before.agree(cue, other, senses) }
  claim if is_backed { now > was or now == full_trust }
  claim if is_checked and not is_backed { now < was or now == least_trust }
}

// A correction never turns a needle away from its teacher or past it, and always turns it closer
// unless they already match.
pub proof fn corrections_close_the_gap(before: Mind, senses: Senses, pupil: Cue) {
  claim if before.teacher_of(pupil, senses) is some(teacher)
      and before.needle(teacher, senses) is some(goal)
      and before.needle(pupil, senses) is some(was)
      and after_comparing(before, senses).needle(pupil, senses) is some(now) {
    gap(was, now) + gap(now, goal) == gap(was, goal)
      and (if was != goal { gap(now, goal) < gap(was, goal) })
  }
}
