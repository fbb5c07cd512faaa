// How the tests measure a flock, in degrees west of south. These are plain means, which suit a
// flock that's nowhere near north, and owe nothing to the record's figures in fan.stet.
import ../rules/senses { Cue }
import ./migration { Migration }

fn mean(figures: [F64]) -> F64 {
  expect not figures.is_empty()
  figures.sum() / F64(figures.size)
}

// Only the birds that are flying have one.
pub fn headings_of(world: Migration, flock: Int) -> List<F64> {
  world.members_of(flock).filter(one => one.is_flying()).map(one => F64(one.bird.heading) / 10.0)
}

pub fn course_of(world: Migration, flock: Int) -> F64 { mean(headings_of(world, flock)) }

pub fn correction_of(world: Migration, flock: Int, cue: Cue) -> F64 {
  mean(world.members_of(flock).map(one => F64(one.bird.mind.compass(cue).correction) / 10.0))
}
