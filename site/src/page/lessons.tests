// These check that what each caption says will happen does, whichever nest the lesson falls on.
import ../rules/mind { Mind }
import ./watch { Watch }

type Run { world: Migration, watch: Watch, tricks: Tricks = Tricks {} }

fn start(lesson: Lesson, day: Int) -> Run {
  Run { world: Migration(), watch: Watch(lesson, day * ticks_per_day) }
}

fn Run.showing(self) -> Showing {
  @watch.showing(@world.tick) else panic("it's a lesson's watch")
}

// The headings of the lesson's flock, in degrees, this many ticks after its first morning.
fn Run.headings_at(edit self, tick: Int) -> List<Int> {
  while @watch.age(@world.tick) < tick {
    @world.step(@tricks)
    @showing().direct(edit @world, edit @tricks)
  }

  @world.travelers
    .filter(one => one.flock == @watch.flock and one.is_flying())
    .map(one => one.bird.heading / 10)
}

fn Run.course_at(edit self, tick: Int) -> Int {
  headings = @headings_at(tick)
  headings.sum() / headings.size
}

fn Run.caption(self) -> Text {
  if @showing().is_over() { "" } else { @showing().stage()?.caption else "" }
}

fn Run.minds(self) -> List<Mind> {
  @world.travelers.filter(one => one.flock == @watch.flock).map(one => one.bird.mind)
}

test "a trick at dusk bends the fan for two nights, and the lesson lasts until it's nearly true" {
  var run = start(each(Lesson.magnet, Lesson.sunset), each(0..4))
  first = run.course_at(150)
  expect first.abs() >= 25 and run.tricks == Tricks {}

  second = run.course_at(350)
  expect 8 <= second.abs() < first.abs() and first * second > 0
  expect run.caption().contains("still bent, though less. This is yesterday's correction")

  expect run.course_at(550).abs() <= 5 and run.caption().contains("nearly recovered")
}

test "the magnet's flock ends up leaning on the stars" {
  var run = start(:magnet, each(0..4))
  _ = run.headings_at(third_night)
  expect run.caption().contains("It's violet now")
  expect run.minds().all(mind => mind.compass(:stars).trust > mind.compass(:field).trust)
}

test "the turned sky bends the fan one way, then less, then hardly at all, then the other" {
  var run = start(:stars, each(0..4))
  (first, second) = (run.course_at(150), run.course_at(350))
  expect first.abs() > 25 and 8 <= second.abs() < first.abs() and first * second > 0
  expect run.caption().contains("still bent, though less")

  expect run.course_at(514).abs() < 8 and run.caption().contains("nearly true")
  last = run.course_at(560)
  expect last.abs() > 20 and first * last < 0 and run.caption().contains("the other way")
}

test "the flock that's divided goes both ways" {
  day = each(0..4)
  var run = start(:split, day)
  headings = run.headings_at(160)
  expect headings.count(heading => heading > 20) > 15
    and headings.count(heading => heading < -20) > 15
  expect headings.count(heading => heading.abs() <= 10) < 8
}
