// How much a bird unlearns in a whole dusk, and in many, whatever it trusts and has learned before.
// The readings hold still here. migration.tests has whole flocks, whose misreadings drift.
import ../rules/angle { degree, gap }
import ../rules/mind { Mind, after_comparing, stubbornness }
import ../rules/senses { Cue, Senses }
import ./clock

// A resting bird compares its compasses once in each of these ticks.
const dusk = clock.night_begins - clock.dusk_begins

spec fn after_ticks(before: Mind, senses: Senses, ticks: Int) -> Mind {
  if ticks <= 0 {
    before
  } else {
    after_comparing(after_ticks(before, senses, ticks - 1), senses)
  }
}

// How far a needle is from the sunset. Under an honest sky, that's its false correction.
spec fn error(mind: Mind, senses: Senses, cue: Cue) -> Int {
  gap(mind.needle(cue, senses) else 0, senses.sunset else 0)
}

pub proof fn a_false_correction_outlasts_a_dusk(before: Mind, senses: Senses, cue: Cue) {
  require senses.has(:sunset) and senses.has(cue)

  spec was = error(before, senses, cue)
  spec left = error(after_ticks(before, senses, dusk), senses, cue)
  claim if was >= 20 * degree { 30 * was <= 100 * left <= 55 * was }

  errors_shrink(before, senses, cue, dusk)
  prove every large in 20 * degree..=angle.half_turn {
    30 * large <= 100 * shrunk(large, dusk) <= 55 * large
  }
}

pub proof fn six_dusks_set_a_bird_right(before: Mind, senses: Senses, cue: Cue) {
  require senses.has(:sunset) and senses.has(cue)

  claim error(after_ticks(before, senses, 6 * dusk), senses, cue) == 0

  errors_shrink(before, senses, cue, 6 * dusk)
  a_half_turn_lasts_longest(error(before, senses, cue), 6 * dusk)
}

spec fn shrunk(size: Int, ticks: Int) -> Int {
  if ticks <= 0 { return size }
  last = shrunk(size, ticks - 1)
  last - last.ceil_div(stubbornness)
}

// Only the size of an error decides how much of it is left, so the prover can try every size.
proof fn errors_shrink(before: Mind, senses: Senses, cue: Cue, ticks: Int) {
  require senses.has(:sunset) and senses.has(cue)

  claim error(after_ticks(before, senses, ticks), senses, cue)
    == shrunk(error(before, senses, cue), ticks)

  if ticks > 0 { errors_shrink(before, senses, cue, ticks - 1) }
}

proof fn a_half_turn_lasts_longest(size: Int, ticks: Int) {
  require 0 <= size <= angle.half_turn

  claim 0 <= shrunk(size, ticks) <= shrunk(angle.half_turn, ticks)

  if ticks > 0 { a_half_turn_lasts_longest(size, ticks - 1) }
}
