import ./record { Status }

type Bench { notebook: Notebook = Notebook(), world: Migration = Migration() }

fn Bench.wait(edit self, ticks: Int) {
  for _ in 0..ticks { @notebook.step(edit @world, Tricks {}) }
}

// Begins an experiment, and goes on until its flock is this many ticks old.
fn Bench.begin(edit self, age: Int) {
  @notebook.begin_experiment(@world.tick)
  @wait(200 - @world.tick % 200 + age)
}

fn Bench.contents(self) -> List<(Int, Int, Status)> {
  @notebook.records().map(record => (record.day, record.rows.size, record.status))
}

test "an experiment that's ended is dropped if it has no row, and otherwise never changes again" {
  var bench = Bench {}
  bench.begin(124)
  bench.notebook.end_experiment()
  expect bench.contents().is_empty() and bench.notebook.latest is none

  bench.begin(125)
  expect bench.contents() == [(2, 1, Status.running)]
  bench.begin(325)
  expect bench.contents() == [(2, 1, Status.stopped), (3, 2, Status.running)]

  bench.notebook.end_experiment()
  ended = bench.notebook.records()
  bench.wait(8 * 200)
  expect ended[1].status == :stopped and bench.notebook.records() == ended
}

test "a finished experiment isn't marked as stopped by the next" {
  var bench = Bench {}
  bench.begin(15 * 200)  // No journey lasts this long.
  finished = bench.notebook.records()
  bench.begin(1)
  expect finished[0].status == :finished and bench.notebook.records() == finished
}

test "the ninth record pushes out the first, but not until it has a row" {
  var bench = Bench {}
  for _ in 0..8 { bench.begin(125) }
  bench.begin(124)
  expect bench.notebook.records().map(record => record.day) == [1, 2, 3, 4, 5, 6, 7, 8]

  bench.begin(124)
  expect bench.notebook.records().map(record => record.day) == [1, 2, 3, 4, 5, 6, 7, 8]
  bench.wait(1)
  expect bench.notebook.records().map(record => record.day) == [2, 3, 4, 5, 6, 7, 8, 10]
}

test "a flock is fed with no experiment, or with one that's waiting, running or finished" {
  set_time_limit(3m)
  var bench = Bench {}
  if each(none, some(-190), some(210), some(15 * 200)) is some(age) { bench.begin(age) }
  bench.wait(10)
  (records, flock) = (bench.notebook.records(), bench.world.tick / 200)
  expect bench.world.hungry_in(flock) > 0
  bench.notebook.feed(edit bench.world, flock)
  expect bench.world.hungry_in(flock) == 0 and bench.notebook.records() == records
}
