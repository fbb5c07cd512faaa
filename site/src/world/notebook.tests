import ./record { Status }

type Bench { notebook: Notebook = Notebook(), world: Migration = Migration() }

fn Bench.wait(edit self, ticks: Int) {
  for _ in 0..ticks { @notebook.step(edit @world, Tricks {}) }
}

// Begins an experiment, and goes on until its flock is this many ticks old.
fn Bench.begin(edit self, age: Int) {
  @notebook.begin_experiment(@world.tick)
  @wait(200 - @world.tick % 200 + age)
}

fn Bench.contents(self) -> List<(Int, Int, Status)> {
  @notebook.records().map(record => (record.day, record.rows.size, record.status))
}

test "an experiment that's ended is dropped if it has no row, and otherwise never changes again" {
  var bench = Bench {}
  bench.begin(124)
  bench.notebook.end_experiment()
  expect bench.contents().is_empty() and bench.notebook.latest is none

  bench.begin(125)
  expect bench.contents() == [(2, 1, Status.running)]
  bench.begin(325)
  expect bench.contents() == [(2, 1, Status.stopped), (3, 2, Status.running)]

  bench.notebook.end_experiment()
  ended = bench.notebook.records()
  bench.wait(8 * 200)
  expect ended[1].status == :stopped and bench.notebook.records() == ended
}

test "a finished experiment isn't marked as stopped by the next" {
  var bench = Bench {}
  bench.begin(15 * 200)  // No journey lasts this long.
  finished = bench.notebook.records()
  bench.begin(1)
  expect finished[0].status == :finished and bench.notebook.records() == finished
}

test "the ninth record pushes out the first, but not until it has a row" {
  var bench = Bench {}
  for _ in 0..8 { bench.begin(125) }
  bench.begin(124)
  expect bench.notebook.records().map(record => record.day) == [1, 2, 3, 4, 5, 6, 7, 8]

  bench.begin(124)
  expect bench.notebook.records().map(record => record.day) == [1, 2, 3, 4, 5, 6, 7, 8]
  bench.wait(1)
  expect bench.notebook.records().map(record => record.day) == [2, 3, 4, 5, 6, 7, 8, 10]
}

test "a flock is fed with no experiment, or with one that's waiting, running or finished" {
  set_time_limit(3m)
  var bench = Bench {}
  if each(none, some(-190), some(210), some(15 * 200)) is some(age) { bench.begin(age) }
  bench.wait(10)
  (records, flock) = (bench.notebook.records(), bench.world.tick / 200)
  expect bench.world.hungry_in(flock) > 0
  bench.notebook.feed(edit bench.world, flock)
  expect bench.world.hungry_in(flock) == 0 and bench.notebook.records() == records
}

test "whatever the tricks, the same presses leave the twins as a world with none would be" {
  set_time_limit(3m)
  tricks = each(Tricks { sunset: -90 }, Tricks { sunset: 60, stars: 180 })
  var bench = Bench {}
  bench.begin(0)
  var honest = copy bench.world, meals_for_twins = 0
  for tick in 0..700 {
    bench.notebook.step(edit bench.world, tricks)
    honest.step(Tricks {})
    if tick % 23 != 0 { continue }

    flock = tick % 2
    (birds, twins) = (bench.world.hungry_in(flock), honest.hungry_in(flock))
    match bench.notebook.feed(edit bench.world, flock) {
      some(:birds(count)) => expect count == birds > 0
      some(:twins(count)) => {
        expect count == twins > 0 and birds == 0
        meals_for_twins += 1
      }
      none => expect birds + twins == 0
    }

    honest.feed(flock)
  }

  expect bench.notebook.latest?.twins?.world == honest and meals_for_twins > 0
}

test "the twins' world of a finished experiment is no reason for a meal" {
  var bench = Bench {}
  bench.begin(1)
  while bench.notebook.latest?.is_running() == true { bench.wait(1) }
  flock = bench.world.tick / 200 - 1
  bench.world.feed(flock)
  expect (bench.notebook.latest?.twins?.world.hungry_in(flock) else 0) > 0
  expect bench.notebook.eaters(bench.world, flock) is none
}
