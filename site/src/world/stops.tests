import shading { direction }

test "every roost is on dry land" {
  for stop in all {
    for k in 0..40 {
      expect continent.is_land(stop.at + direction(F32(k)) * (radius + 9))
    }
  }
}

test "a stop feeds a bird best, and the desert worst" {
  expect [vec2(580, 810), vec2(720, 1360), vec2(690, 850)].map(food_at) == [9, 6, 3]
}

test "at dawn a bird makes for a stop that's ahead, and turns back only from the sea" {
  expect refuge(vec2(630, 550)) == :stop(vec2(630, 600))
  expect refuge(vec2(630, 680)) == :land_below
  expect refuge(vec2(990, 1490)) == :shore(vec2(960, 1420))
}

test "far out at sea there's no land in sight, even though there are stops to go to" {
  expect refuge(vec2(-100, 600)) == :out_of_sight and refuge(vec2(990, 1600)) == :out_of_sight
}

fn is_land_within(at: Vec2, miles: Int) -> Bool {
  for ring in 0..=miles by 10 {
    for k in 0..48 {
      if continent.inland(at + direction(F32(k) * 0.131) * F32(ring)) > 10 { return true }
    }
  }

  false
}

test "anywhere on the map or off it, a bird makes for dry land, and misses none that's near" {
  for k in 0..50 * 50 {
    at = vec2(F32(k % 50), F32(k / 50)) * 37 - vec2(160, 160)
    match refuge(at) {
      :stop(place) | :shore(place) => expect continent.is_land(place)
      :land_below => expect continent.is_land(at)
      :out_of_sight => expect not is_land_within(at, 80)
    }
  }
}
