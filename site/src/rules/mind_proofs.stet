// The rules of a Mind that compare two minds, or one mind before and after it learns.
import ./angle { gap }
import ./mind { Mind, after_comparing, full_trust, least_trust, tolerance }
import ./senses { Cue, Senses }

// Two birds that differ only in compasses that they can't read steer alike, and learn alike.
pub proof fn hidden_compasses_have_no_say(a: Mind, b: Mind, senses: Senses, cue: Cue) {
  require every seen: Cue {
    if senses.has(seen) { a.compass(seen) == b.compass(seen) }
  }

  claim a.opinion(senses) == b.opinion(senses)
  claim if senses.has(cue) {
    after_comparing(a, senses).compass(cue) == after_comparing(b, senses).compass(cue)
  }
}

// A correction doesn't fade. Even a false one is kept until another compass contradicts it.
pub proof fn corrections_last_until_contradicted(before: Mind, senses: Senses, cue: Cue) {
  require every other: Cue {
    if senses.has(other) { before.needle(other, senses) == before.needle(cue, senses) }
  }

  claim after_comparing(before, senses).compass(cue).correction == before.compass(cue).correction
}

// Trust rises when a compass agrees with another, and falls when it's checked and agrees with none.
pub proof fn trust_follows_agreement(before: Mind, senses: Senses, cue: Cue) {
  spec was = before.compass(cue).trust
  spec now = after_comparing(before, senses).compass(cue).trust
  spec is_checked = senses.has(cue) and (any other: Cue { other != cue and senses.has(other) })
  spec is_backed = any other: Cue { other != cue and before.agree(cue, other, senses) }
  claim if is_backed { now > was or now == full_trust }
  claim if is_checked and not is_backed { now < was or now == least_trust }
}

// A lesson never turns a needle away from its teacher, and always turns one that disagrees toward
// it.
pub proof fn lessons_close_the_gap(before: Mind, senses: Senses, pupil: Cue) {
  claim if before.teacher_of(pupil, senses) is some(teacher)
      and before.needle(teacher, senses) is some(goal)
      and before.needle(pupil, senses) is some(was)
      and after_comparing(before, senses).needle(pupil, senses) is some(now) {
    gap(now, goal) <= gap(was, goal)
      and (if gap(was, goal) > tolerance { gap(now, goal) < gap(was, goal) })
  }
}
