import shading { vec2 }

test "each trick is named, and the magnet by the nearest stop" {
  expect describe(Tricks {}) == "none"
  expect describe(Tricks { sunset: -5, stars: 180, magnet: Magnet { at: vec2(905, 175), turn: 0 } })
    == "sunset −5°, stars +180°, magnet 0° at Tern Head"
  expect describe(Tricks { magnet: Magnet { at: vec2(930, 130), turn: -160 } })
    == "magnet −160° (50 miles from Tern Head)"
}

test "the means are of the arrivals alone, and are dashes if there's none" {
  ended = Outcomes { on_the_way: 70, stayed: 4, drowned: 6 }
  expect Outcome.all.map(one => one.of(ended).shown()) == ["70", "0", "4", "6", "–", "–"]

  // These took 1,199.5 miles and 5.96 days each.
  arrived = Outcomes { ..ended, on_the_way: 68, arrived: 2, miles: 2399, ticks: 2384 }
  expect Outcome.all.map(one => one.of(arrived).shown()) == ["68", "2", "4", "6", "1200", "6.0"]
}
