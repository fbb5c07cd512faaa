test "the continent is an island, with a gulf and a lake" {
  for k in 0..=30 {
    along = F32(k) * size / 30
    expect not is_land(vec2(along, 0)) and not is_land(vec2(along, size))
    expect not is_land(vec2(0, along)) and not is_land(vec2(size, along))
  }

  expect is_land(vec2(750, 750))
  expect not is_land(vec2(1040, 850)) and not is_land(vec2(550, 485))
}

test "the desert is barren and the winter grounds are lush" {
  expect lushness(vec2(680, 840)) < 0.05
  expect lushness(vec2(750, 1290)) > 0.7
}
