import shading { vec2 }
import ./tricks { Magnet }
import ./weather { Kind }

// The flock of the third morning, so that older ones are within earshot of it on the way.
const day = 2
const morning = day * clock.ticks_per_day

// Older flocks have been misled by that morning.
fn world_at_morning() -> Migration {
  var world = Migration(has_weather: true)
  while world.tick < morning { world.step(Tricks { sunset: 40 }) }
  world
}

// What the viewer does to the weather before each tick.
fn meddle(edit weather: Weather, tick: Int) {
  match tick - morning {
    30 => weather.paint(:haze, migration.nest_on(day).at)
    100 => weather.paint(:cloud, migration.nest_on(day).at + vec2(0, 80))
    300 => weather.set_changeable(false)
    450 => weather.set_changeable(true)
    else => {}
  }
}

test "with no trick, each twin does just what its bird does, in any weather, to the end" {
  set_time_limit(3m)
  var world = world_at_morning(), twins = Twins(world)
  while world.tick == morning or not world.members_of(day).is_empty() {
    meddle(edit world.weather, world.tick)
    twins.step(world.weather)
    world.step(Tricks {})
    expect twins.travelers() == world.members_of(day)
  }

  expect world.tick > morning + 4 * clock.ticks_per_day
}

test "whatever the tricks, the twins are the flock of a world that had none from that morning on" {
  set_time_limit(3m)
  tricks = each(
    Tricks { sunset: -90, stars: 180 },
    Tricks { magnet: Magnet { at: migration.nest_on(day).at, turn: 120 } },
  )
  var world = world_at_morning(), twins = Twins(world), left_alone = copy world
  while world.tick < morning + 3 * clock.ticks_per_day {
    meddle(edit world.weather, world.tick)
    meddle(edit left_alone.weather, world.tick)
    twins.step(world.weather)
    world.step(tricks)
    left_alone.step(Tricks {})
    expect twins.travelers() == left_alone.members_of(day)
  }

  expect twins.travelers().size == 80 and twins.travelers() != world.members_of(day)
}

test "the twins' trails have all of their own strokes, and no other bird's" {
  var world = world_at_morning(), twins = Twins(world)
  while world.tick < morning + 2 * clock.ticks_per_day + 150 {
    twins.step(world.weather)
    world.step(Tricks {})
  }

  ids = Set.of(world.members_of(day).map(one => u32.wrap(one.id)))
  theirs = world.trails.sheets.flat_map(sheet => sheet.strokes).filter(one => ids.has(one.bird))
  expect theirs.size > 3000 and twins.trails.sheets.flat_map(sheet => sheet.strokes) == theirs
}
