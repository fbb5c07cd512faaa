// These check that what each caption says will happen does, whichever nest the lesson falls on.

type Run { world: Migration, showing: Showing, tricks: Tricks = Tricks {} }

fn start(lesson: Lesson, day: Int) -> Run {
  Run { world: Migration(), showing: Showing(lesson, day * ticks_per_day) }
}

// The headings of the lesson's flock, in degrees, this many ticks after its first morning.
fn Run.headings_at(edit self, tick: Int) -> List<Int> {
  while @world.tick < @showing.morning + tick {
    @world.step(@tricks)
    @showing.direct(edit @world, edit @tricks)
  }

  flock = clock.day_of(@showing.morning)
  @world.travelers
    .filter(one => one.flock == flock and one.is_flying())
    .map(one => one.bird.heading / 10)
}

fn Run.course_at(edit self, tick: Int) -> Int {
  headings = @headings_at(tick)
  headings.sum() / headings.size
}

test "the magnet bends one night's fan, and the next recovers and leans on the stars" {
  day = each(0..4)
  var run = start(:magnet, day)
  expect run.course_at(150).abs() > 30 and run.tricks == Tricks {}
  expect run.course_at(350).abs() < 8
  minds = run.world.travelers.filter(one => one.flock == day + 1).map(one => one.bird.mind)
  expect minds.count(mind => mind.compass(:stars).trust > mind.compass(:field).trust) > 60
}

test "the false sunset swings the fan, and most of that is unlearned" {
  day = each(0..4)
  var run = start(:sunset, day)
  expect run.course_at(150).abs() > 35 and run.tricks == Tricks {}
  expect run.course_at(350).abs() < 12
}

test "the turned sky bends the fan one way, then not at all, then the other" {
  day = each(0..4)
  var run = start(:stars, day)
  (first, corrected, last) = (run.course_at(150), run.course_at(314), run.course_at(360))
  expect first.abs() > 25 and corrected.abs() < 8 and last.abs() > 20 and first * last < 0
}

test "the flock that's divided goes both ways" {
  day = each(0..4)
  var run = start(:split, day)
  headings = run.headings_at(160)
  expect headings.count(heading => heading > 20) > 15
    and headings.count(heading => heading < -20) > 15
}
