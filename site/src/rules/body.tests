import ./angle { degrees }

const origin = Place { east: 0, south: 0 }

test "headings run clockwise from south" {
  expect stride(degrees(0)) == Place { east: 0, south: mile }
  expect stride(degrees(90)) == Place { east: -mile, south: 0 }
  expect stride(degrees(-90)) == Place { east: mile, south: 0 }
  expect stride(degrees(180)).south == -mile
  expect stride(degrees(-45)) == Place { east: 7071, south: 7071 }
}

test "a bird gets exactly as far as it has eaten" {
  var body = Body(origin)
  body.feed(7)
  body.take_off()
  for _ in 0..10 {
    body.feed(5)
    body.fly_mile(0)
  }

  expect body.at == Place { east: 0, south: 7 * mile }
  expect (body.fat, body.fat_gained, body.miles_flown) == (0, 7, 7)
}

test "a full bird eats no more, and a resting one doesn't move" {
  var body = Body(origin)
  for _ in 0..3 { body.feed(200) }
  body.fly_mile(0)
  expect (body.at, body.fat, body.fat_gained) == (origin, most_fat, most_fat)
}
