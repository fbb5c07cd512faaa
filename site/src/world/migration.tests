import shading { vec2 }
import ../rules/angle
import ../rules/body
import ../rules/senses { Cue, Senses }
import ./clock { midnight }
import ./continent
import ./measures { correction_of, course_of }
import ./report { Report }
import ./trails { Steering }
import ./tricks { Magnet }
import ./weather { Kind }

const first_nest = nest_on(0).at

// By this tick of the day, a trick that's played in flight has had time to bend the fan.
const late_night = 150

fn run_until(edit migration: Migration, day: Int, time: Int, tricks: Tricks = Tricks {}) {
  while migration.tick < day * clock.ticks_per_day + time { migration.step(tricks) }
}

// Runs the world on to a time of a night, and returns the first flock's course.
fn course_on(edit migration: Migration, night: Int, time: Int, tricks: Tricks = Tricks {}) -> F64 {
  run_until(edit migration, night, time, tricks: tricks)
  course_of(migration, 0)
}

// Runs the world on to a midnight, and returns the first flock's mean correction to a cue.
fn correction_on(edit migration: Migration, night: Int, cue: Cue) -> F64 {
  run_until(edit migration, night, midnight)
  correction_of(migration, 0, cue)
}

fn magnet_at_nest(turn: Int) -> Tricks { Tricks { magnet: Magnet { at: first_nest, turn } } }

// A world at its first nightfall, whose flock has had these tricks since it hatched.
fn misled_by(tricks: Tricks) -> Migration {
  var migration = Migration()
  run_until(edit migration, 0, clock.night_begins, tricks: tricks)
  migration
}

// ## Left alone

test "a flock feeds by day, and is some 170 miles south by dawn" {
  var migration = Migration()
  run_until(edit migration, 0, clock.night_begins)
  expect migration.travelers.size == 80
  expect migration.travelers.all(one => not one.is_flying() and one.bird.body.fat == 360)

  run_until(edit migration, 0, clock.dawn_begins)
  expect migration.travelers.all(one => one.is_flying() and 295 < one.at().y < 370)
}

test "left alone, nearly every bird arrives, and each is accounted for" {
  var migration = Migration()
  run_until(edit migration, 12, 0)
  tally = migration.tally
  expect migration.travelers.count(one => one.flock < 4) < 16
  expect tally.arrived > 400 and tally.drowned + tally.stayed == 0
  expect tally.fledged == tally.arrived + migration.travelers.size
}

test "the trails are as long as the flights, and old ones are dropped" {
  var migration = Migration()
  run_until(edit migration, 1, 30)
  miles = F32(migration.travelers.sum(one => one.bird.body.miles_flown))
  strokes = migration.trails.sheets.flat_map(sheet => sheet.strokes)
  expect 0.99 < strokes.sum(stroke => (stroke.to - stroke.from).length()) / miles <= 1

  run_until(edit migration, 8, 10)
  expect migration.trails.sheets.map(sheet => sheet.day) == [3, 4, 5, 6, 7, 8]
}

// ## One tricked dusk

// How far west the first flock flies on each of five nights, next to one that was never tricked.
fn bends_after(tricks: Tricks) -> List<F64> {
  var tricked = misled_by(tricks), left_alone = Migration(), bends = List<F64>()
  for night in 0..5 {
    bends.push(
      course_on(edit tricked, night, midnight) - course_on(edit left_alone, night, midnight)
    )
  }

  bends
}

test "a magnet that's gone before dusk teaches nothing" {
  var tricked = Migration(), left_alone = Migration()
  run_until(edit tricked, 0, clock.dusk_begins, tricks: magnet_at_nest(80))
  run_until(edit tricked, 1, 0)
  run_until(edit left_alone, 1, 0)
  expect tricked == left_alone
}

test "a magnet of 80° bends the first night's flight by about 20°, and the third hardly at all" {
  var migration = misled_by(magnet_at_nest(80))
  expect -25.0 < course_on(edit migration, 0, late_night) <= -16.0
  expect course_on(edit migration, 2, late_night).abs() < 5.0
}

test "one dusk on a magnet bends two nights' flights, and the fifth is true again" {
  (turn, side) = each((120, -1.0), (-120, 1.0))
  bends = bends_after(magnet_at_nest(turn))
  expect bends[0] * side >= 25.0
  expect bends[1] * side >= 8.0
  expect bends[4].abs() < 4.0
}

test "an honest dusk leaves 30% to 55% of what the magnet taught" {
  var migration = misled_by(magnet_at_nest(each(120, -120)))
  first = correction_on(edit migration, 0, :field)
  expect 0.3 <= correction_on(edit migration, 1, :field) / first <= 0.55
}

test "one false sunset bends two nights' flights, and the fifth is true again" {
  bends = bends_after(Tricks { sunset: 45 })
  expect bends[0] >= 22.0
  expect bends[1] >= 8.0
  expect bends[4].abs() < 4.0
}

test "whatever one dusk taught, each honest one leaves 30% to 55% of it, until the flock flies true" (
  sunset: i8,
  stars: i8,
  magnet: i8,
) {
  set_time_limit(3m)
  var migration = misled_by(Tricks { ..magnet_at_nest(magnet), sunset: Int(sunset) % 46, stars })
  var was = [0.0, 0.0, 0.0]
  for night in 0..5 {
    for cue in Cue.all {
      left = correction_on(edit migration, night, cue)
      before = replace(edit was[Int(cue)], left)
      if before.abs() >= 20.0 { expect 0.3 <= left / before <= 0.55 }
    }
  }

  expect course_on(edit migration, 4, midnight).abs() < 5.0
}

// ## A hazy dusk after a tricked one

fn hide_second_sunset(edit migration: Migration) {
  run_until(edit migration, 1, 30)
  for at in migration.travelers.map(one => one.at()) { migration.weather.paint(:haze, at) }
}

test "a hazy dusk leaves both of a false sunset's corrections as they were" {
  cue = each(Cue.stars, Cue.field)
  var migration = misled_by(Tricks { sunset: 45 })
  first = correction_on(edit migration, 0, cue)
  hide_second_sunset(edit migration)
  expect first > 20.0 and (correction_on(edit migration, 1, cue) - first).abs() <= 5.0
}

test "a false sunset's bend outlasts a hazy dusk, and is only undone by clear ones" {
  var migration = misled_by(Tricks { sunset: 50 })
  misled = course_on(edit migration, 0, late_night)
  expect 26.0 <= misled < 35.0

  hide_second_sunset(edit migration)
  expect (course_on(edit migration, 1, late_night) - misled).abs() <= 2.0

  migration.weather.set_changeable(false)
  expect 9.0 <= course_on(edit migration, 2, late_night) < 16.0
  expect course_on(edit migration, 4, late_night).abs() < 5.0
}

// ## In flight

test "turned stars bend a flight at once, are corrected at dusk, and are missed when put back" {
  var migration = Migration()
  turned = Tricks { stars: -60 }
  run_until(edit migration, 0, 110)
  expect -35.0 < course_on(edit migration, 0, late_night, tricks: turned) <= -26.0

  run_until(edit migration, 3, 110, tricks: turned)
  expect migration.members_of(0).all(one => one.bird.mind.compass(:stars).correction > 450)
  expect 19.0 <= course_on(edit migration, 3, late_night) < 32.0
}

test "listening to one another keeps a flock closer than its leanings would" {
  var migration = Migration()
  run_until(edit migration, 0, 120)
  headings = migration.travelers.sum(one => Int(one.bird.heading).abs())
  alone = migration.travelers.sum(one => Int(one.bird.wish(none) else 0).abs())
  expect alone / 2 < headings < alone * 85 / 100
}

test "birds call only in the air, and only by night" {
  var migration = Migration()
  run_until(edit migration, 0, clock.night_begins)
  expect migration.chorus().heard_by(-1, first_nest) is none

  run_until(edit migration, 0, 100)
  expect migration.travelers.all(one => migration.chorus().heard_by(-1, one.at()) is not none)

  run_until(edit migration, 0, clock.dawn_begins)
  expect migration.travelers.all(one => one.is_flying()) and migration.chorus() == Chorus([])
}

// ## Weather, and the trails' colors

test "a flock under haze is safe from a false sunset" {
  var tricked = Migration()
  tricked.weather.paint(:haze, first_nest + vec2(-20, 0))
  var left_alone = copy tricked
  run_until(edit tricked, 1, 0, tricks: Tricks { sunset: 60 })
  run_until(edit left_alone, 1, 0)
  expect tricked == left_alone
}

// A world whose first flock spends its first day and night under one kind of weather.
fn overcast(kind: Kind) -> Migration {
  var migration = Migration()
  for k in 0..18 {
    migration.weather.paint(kind, first_nest + vec2(F32(k % 3) * 90 - 120, F32(k / 3) * 60))
  }

  migration
}

test "a flock that has sensed nothing by nightfall faces every way, just as it hatched" {
  var migration = Migration()
  for kind in Kind.all { migration.weather.paint(kind, first_nest) }
  hatched = List.filled_by(flock_size, id => Traveler(id, 0, first_nest).bird.heading)
  while migration.tick < clock.night_begins {
    migration.step(Tricks {})
    expect migration.travelers.all(one => one.bird.senses == Senses {})
    expect migration.travelers.map(one => one.bird.heading) == hatched
  }

  for quarter in [0, 90, 180, 270].map(angle.degrees) {
    expect hatched.count(heading => angle.gap(heading, quarter) < angle.degrees(45)) >= 8
  }
}

test "under a clear sky, a flock leaves as one fan that points south" {
  var migration = Migration()
  expect course_on(edit migration, 0, midnight).abs() <= 5.0
  expect migration.travelers.all(one => one.is_flying() and Int(one.bird.heading).abs() < 300)
}

table trick_on(cue: Cue) -> Tricks {
  :sunset => Tricks { sunset: 60 }
  :stars  => Tricks { stars: 60 }
  :field  => magnet_at_nest(60)
}

test "each kind of weather keeps a flock from a trick on its own cue, and from no other" {
  (kind, hidden) = each((Kind.haze, Cue.sunset), (Kind.cloud, Cue.stars), (Kind.aurora, Cue.field))
  var left_alone = overcast(kind)
  run_until(edit left_alone, 0, clock.dawn_begins)
  for cue in Cue.all {
    var tricked = overcast(kind)
    run_until(edit tricked, 0, clock.dawn_begins, tricks: trick_on(cue))
    expect (tricked == left_alone) == (cue == hidden)
  }
}

test "a trail is colored by the cue that the weather leaves" {
  (kind, stars, field) = each((Kind.cloud, F32(0), F32(1)), (Kind.aurora, F32(1), F32(0)))
  var migration = overcast(kind)
  run_until(edit migration, 0, 150)
  strokes = migration.trails.sheets.flat_map(sheet => sheet.strokes)
  expect strokes.size > 1000
  expect strokes.all(stroke => stroke.steering.stars == stars and stroke.steering.field == field)
}

test "a trail that ends at a roost is gray to its end, as the bird came in by sight" {
  var migration = Migration()
  run_until(edit migration, 1, 30)
  strokes = migration.trails.sheets.flat_map(sheet => sheet.strokes)
  landing = strokes.filter(stroke => stroke.time > clock.dawn_begins + 4)
  expect landing.size > 80 and landing.count(stroke => stroke.steering != Steering {}) == 0
}

test "at any hour, a stroke has a compass's color just when the bird last flew by a compass" {
  set_time_limit(2m)
  tricks = each(Tricks {}, Tricks { sunset: 60 }, Tricks { stars: 180 })
  var migration = Migration(has_weather: true), by_compass = Set<u32>()
  while migration.tick < 4 * clock.ticks_per_day {
    is_night = clock.phase_of(migration.tick) == :night
    migration.step(tricks)
    for one in migration.travelers.filter(one => one.at() != one.was_at) {
      (bird, id) = (one.bird, u32.wrap(one.id))
      is_migrating = is_night and bird.body.fat > 160
      has_cue = bird.senses.has(:stars) or bird.senses.has(:field)
      _ = by_compass.swap_remove(id)
      if has_cue and (is_migrating or bird.landfall == :out_of_sight) { by_compass.add(id) }
    }

    today = migration.trails.sheets.last() else continue
    for stroke in today.strokes.filter(stroke => stroke.time == F32(migration.tick)) {
      expect (stroke.steering.stars + stroke.steering.field > 0) == by_compass.has(stroke.bird)
    }
  }
}

// The flock is well inside the weather, since a report is made before the edges next drift.
test "a report gives the senses that the bird goes on to use" {
  var migration = overcast(each(Kind.haze, Kind.cloud, Kind.aurora))
  tricks = Tricks { sunset: 20, stars: -15, magnet: Magnet { at: first_nest, turn: 10 } }
  migration.step(tricks)
  while migration.tick < clock.dawn_begins + 2 {
    reported = migration.travelers.map(one => Report.on(one, migration, tricks).senses)
    migration.step(tricks)
    expect migration.travelers.map(one => one.bird.senses) == reported
  }
}

test "a magnet under haze splits a flock, by which compass each bird trusts more" {
  var migration = Migration()
  migration.weather.paint(:haze, first_nest + vec2(-20, 0))
  run_until(edit migration, 0, 80, tricks: magnet_at_nest(80))
  run_until(edit migration, 0, 160)
  expect migration.travelers.count(one => one.bird.heading > 150) > 20
  expect migration.travelers.count(one => one.bird.heading < -150) > 20
}

// ## Whole journeys

test "in 40 days of ordinary weather, at least 98 in 100 journeys end in arrival" {
  set_time_limit(2m)
  var migration = Migration(has_weather: true)
  run_until(edit migration, 40, 0)
  tally = migration.tally
  expect tally.arrived > 2500
  expect tally.arrived * 100 >= (tally.arrived + tally.drowned + tally.stayed) * 98
}

test "whatever the tricks, the birds don't pile up, none rests on water and all are counted" {
  (sunset, stars) = each((-90, 180), (90, -120), (0, 180))
  set_time_limit(5m)
  var migration = Migration(has_weather: true)
  magnet = Magnet { at: vec2(630, 600), turn: stars }
  run_until(edit migration, 16, 20, tricks: Tricks { sunset, stars, magnet })
  (tally, travelers) = (migration.tally, migration.travelers)
  expect travelers.all(one => one.is_flying() or (continent.is_land(one.at()) and one.flock > 2))
  expect tally.fledged == travelers.size + tally.arrived + tally.stayed + tally.drowned
}

test "a sunset that's kept a quarter turn wrong drives birds out to sea, where they're lost" {
  var migration = Migration()
  run_until(edit migration, 17, 20, tricks: Tricks { sunset: 90 })
  expect migration.tally.drowned > 100
  expect migration.endings.all(ending => (ending.fate == :drowned) != continent.is_land(ending.at))
}

test "birds that lose sight of land turn back by the field, and most of them reach it" {
  var migration = Migration(), lost_sight = Set<Int>()
  while migration.tick < 6 * clock.ticks_per_day + clock.night_begins {
    migration.step(Tricks { sunset: 45 })
    for one in migration.travelers.filter(one => one.bird.landfall == :out_of_sight) {
      lost_sight.add(one.id)
      expect Steering.of(one.bird, migration.tick - 1).field > 0
    }
  }

  ashore = migration.travelers.count(one => lost_sight.has(one.id) and not one.is_flying())
  expect lost_sight.size > 20 and ashore * 2 > lost_sight.size
}

test "each bird feeds at the rate of the place where it last came down" {
  var migration = Migration()
  run_until(edit migration, 5, 20, tricks: Tricks { sunset: 30 })
  hungry =
    migration.travelers.filter(one => not one.is_flying() and one.bird.body.fat < body.most_fat - 9)
  migration.step(Tricks {})

  var rates = Set<Int>()
  for before in hungry {
    after = migration.travelers.first_where(one => one.id == before.id) else panic("it's resting")
    eaten = after.bird.body.fat - before.bird.body.fat
    expect eaten == stops.food_at(before.at())
    rates.add(eaten)
  }

  expect rates.has(9) and rates.size >= 3
}

test "each journey that ends is marked once, where it ended, and is counted under its own fate" {
  var migration = Migration(), counts = [0, 0, 0]
  while migration.tick < 16 * clock.ticks_per_day {
    places = Map.of(migration.travelers, one => (one.id, one.at()))
    migration.step(Tricks { sunset: 45 })
    remaining = Set.of(migration.travelers.map(one => one.id))
    ended = migration.endings.filter(ending => ending.tick == migration.tick - 1)
    expect ended.map(ending => ending.at)
      == places.keys().filter(id => not remaining.has(id)).filter_map(id => places.get(id))
    for ending in ended { counts[Int(ending.fate)] += 1 }
  }

  tally = migration.tally
  expect counts.all(count => count > 0) and counts == [tally.arrived, tally.stayed, tally.drowned]
}

// ## Feeding

test "a meal fills a flock's resting birds at any hour, and changes nothing else" {
  var before = Migration(has_weather: true)
  run_until(edit before, 3, each(1, 60, 84, 125, 185), tricks: Tricks { sunset: 60 })
  for flock in 0..5 {
    var after = copy before, eaters = 0
    after.feed(flock)
    expect after.travelers.size == before.travelers.size
    for k, was in before.travelers {
      now = after.travelers[k]
      if was.flock != flock or was.is_flying() or was.bird.body.fat == 480 {
        expect now == was
        continue
      }

      eaters += 1
      expect now.bird.body.fat == 480 and not now.is_flying()
      expect now.bird.body.fat_gained == 480 + was.bird.body.miles_flown
      expect (now.at(), now.bird.heading, now.bird.mind)
        == (was.at(), was.bird.heading, was.bird.mind)
    }

    expect before.hungry_in(flock) == eaters and after.hungry_in(flock) == 0
  }
}

test "a flock that's fed in the air gets nothing, then or when it lands" {
  var fed = Migration()
  run_until(edit fed, 0, midnight)
  var unfed = copy fed
  expect fed.hungry_in(0) == 0
  fed.feed(0)
  run_until(edit fed, 1, 60)
  run_until(edit unfed, 1, 60)
  expect fed == unfed
}

test "lean birds that are fed at night leave if the others are still leaving, and otherwise wait" {
  (time, is_in_time) = each((109, true), (110, false))
  var migration = Migration()
  run_until(edit migration, 1, time)
  lean = migration.hungry_in(0)
  expect lean > 0
  migration.feed(0)
  run_until(edit migration, 1, midnight)
  expect migration.members_of(0).count(one => not one.is_flying())
    == if is_in_time { 0 } else { lean }
}
