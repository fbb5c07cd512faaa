const sky = Sky { sunset: 10, stars: 20, field: 30 }

test "a clear dusk shows all three cues, and the sunset is gone by night" {
  expect sense(sky, Conditions { phase: :dusk }) == Senses { sunset: 10, stars: 20, field: 30 }
  expect sense(sky, Conditions { phase: :night }) == Senses { stars: 20, field: 30 }
  expect sense(sky, Conditions { phase: :dawn }) == Senses { field: 30 }
  expect sense(sky, Conditions { phase: :day }) == Senses { field: 30 }
}

test "each kind of weather hides one cue" {
  dusk = Conditions { phase: :dusk }
  expect sense(sky, Conditions { ..dusk, has_haze: true }) == Senses { stars: 20, field: 30 }
  expect sense(sky, Conditions { ..dusk, has_cloud: true }) == Senses { sunset: 10, field: 30 }
  expect sense(sky, Conditions { ..dusk, has_aurora: true }) == Senses { sunset: 10, stars: 20 }
}
