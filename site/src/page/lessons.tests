// These check that what each caption says will happen does, whichever nest the lesson falls on.
import ../rules/mind { Mind }
import ../world/measures { course_of, headings_of }
import ./watch { Watch }

type Run { world: Migration, watch: Watch, tricks: Tricks = Tricks {} }

fn start(lesson: Lesson, day: Int) -> Run {
  Run { world: Migration(), watch: Watch(lesson, day * ticks_per_day) }
}

fn Run.showing(self) -> Showing {
  @watch.showing(@world.tick) else panic("it's a lesson's watch")
}

// Runs the lesson on until its flock is this many ticks old.
fn Run.go_to(edit self, age: Int) {
  while @watch.age(@world.tick) < age {
    @world.step(@tricks)
    @showing().direct(edit @world, edit @tricks)
  }
}

fn Run.course_at(edit self, age: Int) -> F64 {
  @go_to(age)
  course_of(@world, @watch.flock)
}

fn Run.caption(self) -> Text {
  if @showing().is_over() { "" } else { @showing().chapter()?.caption else "" }
}

fn Run.minds(self) -> List<Mind> { @world.members_of(@watch.flock).map(one => one.bird.mind) }

test "a trick at dusk bends the fan for two nights, and the lesson lasts until it's nearly true" {
  var run = start(each(Lesson.magnet, Lesson.sunset), each(0..4))
  first = run.course_at(150)
  expect first.abs() >= 26.0 and run.tricks == Tricks {}

  second = run.course_at(350)
  expect 8.25 <= second.abs() <= first.abs() - 2.0 and first * second > 0.0
  expect run.caption().contains("still bent, though less. This is yesterday's correction")

  expect run.course_at(550).abs() < 6.2 and run.caption().contains("nearly recovered")
}

test "the magnet's flock ends up leaning on the stars" {
  var run = start(:magnet, each(0..4))
  run.go_to(third_night)
  expect run.caption().contains("It's violet now")
  expect run.minds().all(mind => mind.compass(:stars).trust > mind.compass(:field).trust)
}

test "the turned sky bends the fan one way, then less, then hardly at all, then the other" {
  var run = start(:stars, each(0..4))
  (first, second) = (run.course_at(150), run.course_at(350))
  expect first.abs() >= 27.0 and 8.9 <= second.abs() <= first.abs() - 2.0 and first * second > 0.0
  expect run.caption().contains("still bent, though less")

  expect run.course_at(514).abs() < 7.0 and run.caption().contains("nearly true")
  last = run.course_at(560)
  expect last.abs() >= 22.0 and first * last < 0.0 and run.caption().contains("the other way")
}

test "the flock that's divided goes both ways" {
  day = each(0..4)
  var run = start(:split, day)
  run.go_to(160)
  headings = headings_of(run.world, run.watch.flock)
  expect headings.count(heading => heading >= 21.0) > 15
    and headings.count(heading => heading <= -21.0) > 15
  expect headings.count(heading => heading.abs() < 11.0) < 8
}
