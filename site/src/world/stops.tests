import shading { direction }

test "every roost is on dry land" {
  for stop in all {
    for k in 0..40 {
      expect continent.is_land(stop.at + direction(F32(k)) * (radius + 9))
    }
  }
}

test "a stop feeds a bird best, and the desert worst" {
  expect [vec2(580, 810), vec2(720, 1360), vec2(690, 850)].map(food_at) == [9, 6, 3]
}

test "at dawn a bird makes for a stop that's ahead, and turns back only from the sea" {
  expect refuge(vec2(630, 550)) == vec2(630, 600)
  expect refuge(vec2(630, 680)) is none
  expect refuge(vec2(990, 1490)) == vec2(990, 1270)
}
