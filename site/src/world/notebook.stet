// The experiment that's under way, and the records of those before it.
import ./experiment { Experiment }
import ./migration { Migration }
import ./record { Record }
import ./tricks { Tricks }

const records_kept = 8

// `latest` is running, or has finished by itself. `past` has the records before its own, oldest
// first.
pub type Notebook { pub readonly latest: Experiment? = none, past: List<Record> = [] }
  claim @past.size <= 8
  claim every record in @past { record.status != :running and not record.rows.is_empty() }

pub fn Notebook.new() -> Notebook { Notebook {} }

// Oldest first. A record is left out until it has a row, so one that's dropped costs no other its
// place.
pub fn Notebook.records(self) -> List<Record> {
  claim result.size <= 8 and every record in result { not record.rows.is_empty() }

  if @latest is some(experiment) { with_newest(@past, experiment.record) } else { @past }
}

fn with_newest(records: [Record], newest: Record) -> List<Record> {
  if newest.rows.is_empty() { return records }
  records[max(records.size - (records_kept - 1), 0)..] + [newest]
}

pub fn Notebook.begin_experiment(edit self, now: Int) {
  @end_experiment()
  @latest = Experiment(now)
}

pub fn Notebook.end_experiment(edit self) {
  claim @latest is none

  // Ending an experiment loses no record that was showing, and changes only the mark on its own.
  spec shown = (old self).records()
  claim @records().size == shown.size
  claim every k, record in @records() {
    was = shown[k]
    identical(record, if was.status == :running { Record { ..was, status: :stopped } } else { was })
  }

  var record = (@latest.take() else return).record
  if record.status == :running { record.status = :stopped }
  @past = with_newest(@past, record)
}

// Takes the world through one tick, and any experiment with it.
pub fn Notebook.step(edit self, edit world: Migration, tricks: Tricks) {
  // Twins and records change nothing for any real bird.
  claim if migration.after_step(old world, tricks) is some(unwatched) {
    identical(world, unwatched)
  }

  claim identical(@past, old @past)

  if edit @latest is some(experiment) {
    experiment.step(edit world, tricks)
  } else {
    world.step(tricks)
  }
}

// Those in the twins' world are counted only if no real bird is.
pub type Eaters = birds(Int) | twins(Int)

// Who would eat if this flock were fed now, or none if nobody would in either world.
pub fn Notebook.eaters(self, world: Migration, flock: Int) -> Eaters? {
  birds = world.hungry_in(flock)
  if birds > 0 { return Eaters.birds(birds) }
  twins = (try @latest).hungry_twins_in(flock)
  if twins > 0 { Eaters.twins(twins) } else { none }
}

// One press of "Feed the flock", for the world and any experiment's copy of it. Returns who ate.
pub fn Notebook.feed(edit self, edit world: Migration, flock: Int) -> ignorable Eaters? {
  claim if migration.after_meal(old world, flock) is some(fed) { identical(world, fed) }
  claim identical(@past, old @past) and identical(@latest?.record, old @latest?.record)
  claim result == (old self).eaters(old world, flock)

  // Every press is a meal for the twins' world, whatever has become of the real birds.
  claim if old @latest is some(experiment)
      and experiment.is_running()
      and experiment.twins is some(before)
      and migration.after_meal(before.world, flock) is some(fed) {
    @latest?.twins is some(control) and identical(control.world, fed)
  }

  eaters = try @eaters(world, flock)
  if edit @latest is some(experiment) {
    experiment.feed(edit world, flock)
  } else {
    world.feed(flock)
  }

  eaters
}
