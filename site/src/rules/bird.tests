import ./angle { degrees, to_degrees }

const clear_night = Conditions { phase: :night }
const blind_night = Conditions { phase: :night, has_cloud: true, has_aurora: true }

fn live_through(edit bird: Bird, steps: Int, around: Surroundings) {
  for _ in 0..steps { bird.step(around) }
}

fn fed_bird(fat: Int, trust: mind.Trust = 800) -> Bird {
  var bird = Bird(Place { east: 0, south: 0 }, Mind(trust, trust, trust), 0, 0)
  live_through(edit bird, fat, Surroundings { conditions: Conditions { phase: :day }, food: 1 })
  bird
}

fn airborne(trust: mind.Trust = 800) -> Bird {
  var bird = fed_bird(360, trust: trust)
  bird.step(Surroundings { conditions: clear_night, is_time_to_leave: true })
  bird
}

test "a bird leaves only with enough fat" {
  var lean = fed_bird(339), plump = fed_bird(340)
  live_through(edit lean, 11, Surroundings { conditions: clear_night, is_time_to_leave: true })
  live_through(edit plump, 11, Surroundings { conditions: clear_night, is_time_to_leave: true })
  expect not lean.body.is_flying
  expect plump.body.at == Place { east: 0, south: 20 * body.mile } and plump.body.fat == 320
}

test "a bird that can sense nothing waits until it hears others go" {
  var bird = fed_bird(360)
  alone = Surroundings { conditions: blind_night, is_time_to_leave: true }
  live_through(edit bird, 5, alone)
  expect not bird.body.is_flying

  live_through(edit bird, 40, Surroundings { ..alone, calls: Opinion { south: 300, weight: 90 } })
  expect bird.body.is_flying and 29 <= to_degrees(bird.heading) <= 30
}

test "a doubtful bird gives way to its neighbors more than a sure one" {
  var sure = airborne(trust: 900), doubtful = airborne(trust: 100)
  calls = Opinion { south: degrees(40), weight: 600 }
  live_through(edit sure, 60, Surroundings { conditions: clear_night, calls })
  live_through(edit doubtful, 60, Surroundings { conditions: clear_night, calls })
  expect 9 <= to_degrees(sure.heading) <= 10 and 29 <= to_degrees(doubtful.heading) <= 30
}

test "last evening's false correction steers tonight's flight, with the trick gone" {
  var bird = fed_bird(360)
  dusk = Surroundings { sky: Sky { field: degrees(60) }, conditions: Conditions { phase: :dusk } }
  live_through(edit bird, 40, dusk)
  cloudy = Conditions { phase: :night, has_cloud: true }
  live_through(edit bird, 60, Surroundings { conditions: cloudy, is_time_to_leave: true })
  expect -36 <= to_degrees(bird.heading) <= -34
}

test "at dawn a bird makes for its landfall, and lands when it's there" {
  var bird = airborne()
  dawn = Surroundings { conditions: Conditions { phase: :dawn } }
  live_through(edit bird, 40, Surroundings { ..dawn, landfall: :toward(degrees(-90)) })
  expect bird.body.is_flying and to_degrees(bird.heading) <= -89

  bird.step(dawn)
  expect not bird.body.is_flying
}

test "with no land in sight, a bird turns back by its compass, or holds its course without one" {
  var misled = airborne(), blind = airborne()
  at_sea = Surroundings { conditions: Conditions { phase: :dawn }, landfall: :out_of_sight }
  live_through(edit misled, 40, Surroundings { ..at_sea, sky: Sky { field: degrees(40) } })
  expect misled.body.is_flying and (to_degrees(misled.heading) + 140).abs() <= 1

  aurora = Conditions { phase: :dawn, has_aurora: true }
  live_through(edit blind, 40, Surroundings { ..at_sea, conditions: aurora })
  expect blind.body.is_flying and blind.heading == 0
}

test "a bird that's down to its reserve lands, even by night" {
  var bird = airborne()
  live_through(edit bird, 200, Surroundings { conditions: clear_night })
  expect not bird.body.is_flying and bird.body.fat == 160
}

test "a bird with nowhere to land comes down where its fat runs out" {
  var bird = airborne()
  live_through(edit bird, 200, Surroundings { conditions: clear_night, landfall: :toward(0) })
  expect not bird.body.is_flying and bird.body.at.south == 360 * body.mile
}
