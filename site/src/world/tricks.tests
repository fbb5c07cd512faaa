test "the sunset and the stars are turned everywhere alike" {
  expect Tricks { sunset: 30, stars: -45 }.sky_at(vec2(900, 20)) == Sky { sunset: 300, stars: -450 }
}

test "a magnet turns the field fully above it, less nearby, and not at all far off" {
  tricks = Tricks { magnet: Magnet { at: vec2(500, 500), turn: 80 } }
  expect angle.to_degrees(tricks.sky_at(vec2(510, 515)).field) == 80
  expect 20 < angle.to_degrees(tricks.sky_at(vec2(550, 500)).field) < 70
  expect tricks.sky_at(vec2(591, 500)) == Sky {}
}
