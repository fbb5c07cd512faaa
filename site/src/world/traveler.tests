import ./calls { Caller }
import ./tricks { Magnet }

const clear = Weather(false)

fn night_with(chorus: Chorus, tricks: Tricks = Tricks {}) -> Scene {
  Scene { tick: 100, tricks, weather: clear, chorus }
}

test "the birds of any twenty flocks hatch facing all ways alike, and the same ways each time" (
  first: u16,
) {
  var facing = [0; 8]
  for id in Int(first) * 80..(Int(first) + 20) * 80 {
    (flock, nest) = (id / 80, stops.nesting_grounds[id / 80 % 4].at)
    heading = Traveler(id, flock, nest).bird.heading
    expect Traveler(id, flock, nest).bird.heading == heading
    facing[(heading + angle.half_turn) * 8 / angle.full_turn] += 1
  }

  expect facing.all(count => 130 < count < 270)
}

test "a bird is offered the calls of others within 24 miles of it, on any side" {
  side = each(vec2(1, 0), vec2(-1, 0), vec2(0, 1), vec2(0, -1))
  one = Traveler(7, 0, vec2(600, 170))
  chorus = Chorus([
    Caller { id: 7, at: one.at(), heading: 900 },
    Caller { id: 8, at: one.at() + side * 23, heading: 300 },
    Caller { id: 9, at: one.at() - side * 25, heading: -900 },
  ])

  expect one.surroundings(night_with(chorus)).calls?.south == 300
}

test "a bird is offered the tricks as they are where it is, and misreads each by 7° at most" (
  id: u16,
  offset: (i8, i8),
) {
  one = Traveler(id, 0, vec2(600, 170))
  magnet = Magnet { at: one.at() + vec2(F32(offset.0), F32(offset.1)) / 2, turn: 120 }
  tricks = Tricks { sunset: 30, stars: -70, magnet }
  (offered, shown) =
    (one.surroundings(night_with(Chorus([]), tricks: tricks)).sky, tricks.sky_at(one.at()))
  for cue in Cue.all {
    expect angle.gap(offered.reading(cue), shown.reading(cue)) <= 70
  }
}
