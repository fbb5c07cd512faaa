import ../rules/angle { Angle }
import ./continent
import ./record { Outcomes }
import ./traveler { Traveler }
import ./tricks { Magnet }

const day = 2
const hatching = day * 200

// The tricks that are played in each tick.
type Plan = no_trick | one_dusk_on_the_magnet | false_sunsets | restless

fn Plan.tricks(self, tick: Int) -> Tricks {
  match self {
    :no_trick => Tricks {}
    :one_dusk_on_the_magnet if tick >= hatching + 80 => Tricks {}
    :one_dusk_on_the_magnet => Tricks {
      magnet: Magnet { at: migration.nest_on(day).at, turn: 120 },
    }
    :false_sunsets => Tricks { sunset: 90 }
    :restless => Tricks { stars: tick % 97 - 48 }
  }
}

fn run(plan: Plan, ticks: Int) -> (Experiment, Migration) {
  var world = Migration(has_weather: true)
  while world.tick < hatching - 150 { world.step(plan.tricks(world.tick)) }
  var experiment = Experiment(world.tick)
  while world.tick < hatching + ticks { experiment.step(edit world, plan.tricks(world.tick)) }
  (experiment, world)
}

// What's seen of the flock by someone who watches one world, and knows of no experiment.
type Diary {
  midnights: List<List<Angle>> = [],
  outcomes: Outcomes = Outcomes {},
  last_tick: Int = 0,
}

fn keep_diary(plan: Plan, is_control: Bool) -> Diary {
  var world = Migration(has_weather: true), diary = Diary {}, before = List<Traveler>()
  for tick in 0..hatching + 16 * 200 {
    world.step(if is_control and tick >= hatching { Tricks {} } else { plan.tricks(tick) })
    flock = world.travelers.filter(one => one.id / 80 == day)
    if tick >= hatching and world.tick % 200 == 125 {
      diary.midnights.push(flock.filter(one => one.is_flying()).map(one => one.bird.heading))
    }

    if flock.size < before.size {
      diary.last_tick = tick
      for gone in before.filter(one => not flock.any(other => other.id == one.id)) {
        diary.note(gone, tick)
      }
    }

    before = flock
  }

  diary
}

// A bird comes down where it was a tick before.
fn Diary.note(edit self, gone: Traveler, tick: Int) {
  if not continent.is_land(gone.at()) {
    @outcomes.drowned += 1
  } else if gone.at().y <= 1120 {
    @outcomes.stayed += 1
  } else {
    @outcomes.arrived += 1
    @outcomes.miles += gone.bird.body.miles_flown
    @outcomes.ticks += tick - hatching
  }
}

test "a record is what two watchers would write, one of them in a world with no trick" {
  set_time_limit(3m)
  plan = Plan.all[each(0..Plan.all.size)]
  (birds, twins) = (keep_diary(plan, false), keep_diary(plan, true))
  record = run(plan, 16 * 200).0.record
  expect record.birds == birds.outcomes and record.twins == twins.outcomes
  for outcomes in [record.birds, record.twins] {
    expect outcomes.arrived + outcomes.stayed + outcomes.drowned == 80
  }

  last_tick = max(birds.last_tick, twins.last_tick)
  expect record.rows.size == (last_tick + 1 - hatching - 125) / 200 + 1
  for night, row in record.rows {
    expect row.birds.headings == birds.midnights[night]
    expect row.twins.headings == twins.midnights[night]
    expect row.at_dusk == plan.tricks(hatching + night * 200 + 79)
    expect row.at_midnight == plan.tricks(hatching + night * 200 + 124)
  }

  expect run(plan, last_tick - hatching).0.is_running()
  expect run(plan, last_tick + 1 - hatching).0.record == record and record.status == :finished
}

test "the real world goes just as it would with no experiment" {
  plan = Plan.all[each(0..Plan.all.size)]
  var unwatched = Migration(has_weather: true)
  while unwatched.tick < hatching + 700 { unwatched.step(plan.tricks(unwatched.tick)) }
  expect run(plan, 700).1 == unwatched
}

test "each world gets every meal, whichever flock it's for and whichever birds can eat it" {
  set_time_limit(3m)
  plan = Plan.all[each(0..Plan.all.size)]
  var (experiment, world) = run(plan, 0)
  var unwatched = copy world, honest = copy world, meals_that_differed = 0
  while world.tick < hatching + 700 {
    // These come at all hours, and the first is just before the twins' world is made.
    if (world.tick - hatching) % 37 == 0 {
      flock = world.tick % 5
      if world.hungry_in(flock) != honest.hungry_in(flock) { meals_that_differed += 1 }
      experiment.feed(edit world, flock)
      unwatched.feed(flock)
      honest.feed(flock)
    }

    tricks = plan.tricks(world.tick)
    experiment.step(edit world, tricks)
    unwatched.step(tricks)
    honest.step(Tricks {})
  }

  expect world == unwatched and experiment.twins?.world == honest
  expect world != run(plan, 700).1 and (meals_that_differed > 0) == (plan != :no_trick)
}

test "there are no twins until the flock hatches, and no row for the midnight before" {
  (waiting, begun) = (run(:no_trick, 0).0, run(:no_trick, 1).0)
  expect waiting.twins is none and waiting.record == Record { day }
  expect begun.record.birds.on_the_way == 80 and begun.record.twins.on_the_way == 80
}

test "a finished experiment keeps its twins' trails until they've faded" {
  (experiment, world) = run(:no_trick, 9 * 200)
  expect not experiment.is_running() and experiment.twins?.trails.sheets.is_empty() == false
  expect run(:no_trick, world.tick - hatching + 5 * 200).0.twins is none
}
