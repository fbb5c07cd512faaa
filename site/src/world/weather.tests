test "painted weather covers the place at once, and only with its own kind" (
  kind: Kind,
  x: u16,
  y: u16,
) {
  var weather = Weather(false)
  at = vec2(F32(x % 1500), F32(y % 1500))
  weather.paint(kind, at)
  expect weather.conditions(at, :dusk) == Conditions {
    phase: :dusk,
    has_haze: kind == :haze,
    has_cloud: kind == :cloud,
    has_aurora: kind == :aurora,
  }

  expect weather.conditions(at + vec2(160, 0), :dusk) == Conditions { phase: :dusk }
}

test "a painted patch hides about as much as a circle with a radius of 95 miles" {
  var weather = Weather(false), covered = 0
  for k in 0..9 {
    weather.paint(:cloud, vec2(F32(k % 3), F32(k / 3)) * 500 + vec2(250, 250))
  }

  for k in 0..150 * 150 {
    if weather.conditions(vec2(F32(k % 150), F32(k / 150)) * 10, :night).has_cloud { covered += 1 }
  }

  radius = (F64(covered * 100) / 9 / 3.14).sqrt()
  expect 88 < radius < 102
}

test "a patch drifts east, and has cleared in three days" {
  var weather = Weather(false)
  weather.paint(:cloud, vec2(500, 500))
  for tick in 0..200 { weather.step(tick) }
  expect 560 < weather.patches[0].at.x < 580
  for tick in 200..600 { weather.step(tick) }
  expect weather.patches.is_empty()
}

test "scribbling can't pile up patches without limit" {
  var weather = Weather(false)
  for _ in 0..100 { weather.paint(:haze, vec2(500, 500)) }
  expect weather.patches.size == 1

  // However often a line is gone over, it has one patch for each 40 miles.
  for k in 0..10 * 150 { weather.paint(:haze, vec2(F32(k % 150) * 10, 0)) }
  expect weather.patches.size == 1 + 38
}

test "changeable weather has every kind, until it's turned off" {
  var weather = Weather(true)
  for tick in 0..5000 { weather.step(tick) }
  for kind in Kind.all { expect weather.patches.any(patch => patch.kind == kind) }
  weather.set_changeable(false)
  for tick in 0..500 { weather.step(tick) }
  expect weather.patches.is_empty()
}

test "haze that's painted over an old patch is still there when that patch would have cleared" {
  var weather = Weather(false)
  weather.paint(:haze, vec2(500, 500))
  for tick in 0..400 { weather.step(tick) }

  roost = weather.patches[0].at
  weather.paint(:haze, roost)
  for tick in 400..480 { weather.step(tick) }
  expect weather.conditions(roost, :dusk).has_haze
}

test "painting cloud across the continent leaves the first stroke, and the haze before it" {
  var weather = Weather(false)
  weather.paint(:haze, vec2(600, 170))
  for k in 0..3 * 120 {
    weather.paint(:cloud, vec2(F32(150 + k % 120 * 10), F32(400 + k / 120 * 200)))
  }

  expect weather.conditions(vec2(600, 170), :dusk).has_haze
  expect weather.conditions(vec2(150, 400), :dusk).has_cloud
}

// A stroke runs east from a place on a coarse grid, so that strokes often cross.
type Doing = stroke(kind: Kind, column: u8, row: u8, dabs: u8) | wait(ticks: u8)
type Doings = List<Doing> where it.size <= 12
data Dab { kind: Kind, at: Vec2, tick: Int }

test "whatever else is painted or forms, each dab hides its cue downwind for most of two days" (
  is_changeable: Bool,
  doings: Doings,
) {
  var weather = Weather(is_changeable), painted = List<Dab>(), tick = 0
  for doing in doings + [:wait(200), :wait(160)] {
    match doing {
      :stroke(kind, column, row, dabs) => for k in 0..=Int(dabs) % 40 {
        at = vec2(F32(Int(column) % 4 * 50 + k * 36), F32(Int(row) % 4 * 50 + 500))
        weather.paint(kind, at)
        painted.push(Dab { kind, at, tick })
      }
      :wait(ticks) => for _ in 0..ticks {
        weather.step(tick)
        tick += 1
      }
    }

    for dab in painted.filter(dab => tick - dab.tick <= 360) {
      expect weather.depth(dab.kind, dab.at + wind * F32(tick - dab.tick)) > 0
    }
  }
}
