fn run_until(edit migration: Migration, day: Int, time: Int) {
  while migration.tick < day * clock.ticks_per_day + time { migration.step() }
}

test "a flock feeds by day, and is some 170 miles south by dawn" {
  var migration = Migration()
  run_until(edit migration, 0, clock.night_begins)
  expect migration.travelers.size == 80
  expect migration.travelers.all(one => not one.is_flying() and one.bird.body.fat == 360)

  run_until(edit migration, 0, clock.dawn_begins)
  expect migration.travelers.all(one => one.is_flying() and 295 < one.at().y < 370)
}

test "left alone, nearly every bird arrives, and each is accounted for" {
  var migration = Migration()
  run_until(edit migration, 12, 0)
  tally = migration.tally
  expect migration.travelers.count(one => one.flock < 4) < 16
  expect tally.arrived > 400 and tally.drowned + tally.stayed == 0
  expect tally.fledged == tally.arrived + migration.travelers.size
}

test "the trails are as long as the flights, and old ones are dropped" {
  var migration = Migration()
  run_until(edit migration, 1, 30)
  miles = F32(migration.travelers.sum(one => one.bird.body.miles_flown))
  strokes = migration.trails.sheets.flat_map(sheet => sheet.strokes)
  expect 0.99 < strokes.sum(stroke => (stroke.to - stroke.from).length()) / miles <= 1

  run_until(edit migration, 8, 10)
  expect migration.trails.sheets.map(sheet => sheet.day) == [3, 4, 5, 6, 7, 8]
}
