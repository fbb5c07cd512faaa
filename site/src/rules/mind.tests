import ./angle { degrees, to_degrees }

const clear_dusk = Senses { sunset: 0, stars: 0, field: 0 }
const clear_night = Senses { stars: 0, field: 0 }

fn spend_dusk(edit mind: Mind, senses: Senses) {
  for _ in 0..40 { mind.compare(senses) }
}

fn error(mind: Mind, senses: Senses) -> Int {
  opinion = mind.opinion(senses) else panic("some cue can be sensed")
  to_degrees(opinion.south)
}

test "compasses are weighed by their trust" {
  expect error(Mind(500, 900, 300), Senses { stars: 0, field: degrees(40) }) == 10
  expect error(Mind(500, 300, 900), Senses { stars: 0, field: degrees(40) }) == 30
  expect error(Mind(600, 300, 300), Senses { sunset: degrees(-60), stars: 0, field: 0 }) == -30
}

test "a field that's turned at dusk sends the bird the other way that night, and less the next" {
  var mind = Mind(800, 800, 800)
  spend_dusk(edit mind, Senses { ..clear_dusk, field: degrees(70) })
  expect -42 <= error(mind, Senses { field: 0 }) <= -40
  expect -21 < error(mind, clear_night) < -17
  expect mind.field.trust < mind.stars.trust

  spend_dusk(edit mind, clear_dusk)
  expect -17 <= error(mind, Senses { field: 0 }) <= -15
}

test "a false sunset miscorrects both night compasses, and is doubted for it" {
  var mind = Mind(800, 800, 800)
  spend_dusk(edit mind, Senses { ..clear_dusk, sunset: degrees(50) })
  expect 28 <= error(mind, clear_night) <= 31
  expect mind.sunset.trust < 730 and mind.stars.trust > 800
}

test "a dusk with no sunset can't undo an error that both night compasses share" {
  var mind = Mind(800, 800, 800)
  spend_dusk(edit mind, Senses { ..clear_dusk, sunset: degrees(50) })
  before = error(mind, clear_night)
  spend_dusk(edit mind, clear_night)
  expect error(mind, clear_night) == before
}

test "nor can it when the bird misreads them, and they never quite agree" {
  (stars_trust, field_trust) = each((900, 500), (500, 900))
  var mind = Mind(800, stars_trust, field_trust)
  spend_dusk(edit mind, Senses { ..clear_dusk, sunset: degrees(50) })
  leader = if stars_trust > field_trust { Cue.stars } else { Cue.field }
  learned = mind.compass(leader).correction
  spend_dusk(edit mind, Senses { stars: degrees(1), field: degrees(-1) })
  expect mind.compass(leader).correction == learned
  expect 29 <= error(mind, clear_night) <= 32
}

test "a bird gets used to turned stars, and errs the other way when they're put back" {
  var mind = Mind(800, 800, 800)
  turned = Senses { stars: degrees(60), field: 0 }
  expect error(mind, turned) == 30

  for _ in 0..4 { spend_dusk(edit mind, Senses { ..turned, sunset: 0 }) }
  expect error(mind, turned).abs() <= 1
  expect error(mind, clear_night) < -20
}

test "without a sunset, the more trusted compass teaches the other" {
  var star_reader = Mind(800, 700, 600), field_reader = Mind(800, 600, 700)
  spend_dusk(edit star_reader, Senses { stars: 0, field: degrees(60) })
  spend_dusk(edit field_reader, Senses { stars: 0, field: degrees(60) })
  expect star_reader.stars.correction == 0 and to_degrees(star_reader.field.correction) == -36
  expect field_reader.field.correction == 0 and to_degrees(field_reader.stars.correction) == 36
}

test "if it trusts them equally, the field teaches" {
  var mind = Mind(800, 700, 700)
  spend_dusk(edit mind, Senses { stars: 0, field: degrees(60) })
  expect mind.field.correction == 0 and to_degrees(mind.stars.correction) == 36
}

test "whatever a bird has been through, a few true dusks set it right" (past: List<Senses>) {
  var mind = Mind(500, 500, 500)
  for senses in past { spend_dusk(edit mind, senses) }
  for _ in 0..6 { spend_dusk(edit mind, clear_dusk) }
  expect error(mind, clear_night).abs() <= 1
}
