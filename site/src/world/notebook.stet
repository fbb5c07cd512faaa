// The experiment that's under way, and the records of those before it.
import ./experiment { Experiment }
import ./migration { Migration }
import ./record { Record }
import ./tricks { Tricks }

const records_kept = 8

// `latest` is running, or has finished by itself. `past` has the records before its own, oldest
// first.
pub type Notebook { pub readonly latest: Experiment? = none, past: List<Record> = [] }

pub fn Notebook.new() -> Notebook { Notebook {} }

// Oldest first. A record is left out until it has a row, so one that's dropped costs no other its
// place.
pub fn Notebook.records(self) -> List<Record> {
  if @latest is some(experiment) { with_newest(@past, experiment.record) } else { @past }
}

fn with_newest(records: [Record], newest: Record) -> List<Record> {
  if newest.rows.is_empty() { return records }
  records[max(records.size - (records_kept - 1), 0)..] + [newest]
}

pub fn Notebook.begin_experiment(edit self, now: Int) {
  @end_experiment()
  @latest = Experiment(now)
}

pub fn Notebook.end_experiment(edit self) {
  var record = (@latest.take() else return).record
  if record.status == :running { record.status = :stopped }
  @past = with_newest(@past, record)
}

// Takes the world through one tick, and any experiment with it.
pub fn Notebook.step(edit self, edit world: Migration, tricks: Tricks) {
  if edit @latest is some(experiment) {
    experiment.step(edit world, tricks)
  } else {
    world.step(tricks)
  }
}
