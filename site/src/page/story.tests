import shading { Vec2 }
import ../rules/senses { Senses }
import ../world/migration { Migration }
import ../world/tricks { Magnet, Tricks }

const nest = stops.nesting_grounds[0].at

// Runs the world on to a tick, and reports on the first bird.
fn at(edit world: Migration, tick: Int, tricks: Tricks = Tricks {}) -> Report {
  while world.tick < tick { world.step(tricks) }
  Report.on(world.travelers[0], world, tricks)
}

// The bird's error in degrees, which its misreadings keep from being exactly the expected one.
fn error_near(report: Report, expected: Int, slack: Int = 7) -> Int {
  error = angle.to_degrees(report.south() else panic("some cue can be sensed"))
  expect (error - expected).abs() <= slack
  error
}

test "an untroubled day" {
  var world = Migration()
  expect tell(at(edit world, 10)) == "Feeding near Cloudberry Moor."
  expect tell(at(edit world, 70)) == "Its compasses agree."
  expect tell(at(edit world, 80)) == "Waiting to leave Cloudberry Moor."
  expect tell(at(edit world, 120)) == "Flying south by the stars and the field."
  expect tell(at(edit world, 171)) == "Looking for somewhere to land."
}

test "a false sunset is learned over three dusks, and flown by" {
  var world = Migration()
  slid = Tricks { sunset: 60 }
  expect tell(at(edit world, 42, tricks: slid))
    == "Correcting the stars and the field against the sunset."
  dusk = at(edit world, 479, tricks: slid)
  expect tell(dusk) == "Its compasses agree, but on a south {error_near(dusk, 60)}° too far west."

  // By night the misreadings of the sunset, and of the pupil both then and now, can all add up.
  night = at(edit world, 520)
  error = error_near(night, 60, slack: 21)
  expect tell(night)
    == "The cues are true, but a false correction puts its south {error}° too far west."
}

test "a trick in flight is blamed on its cue" {
  var world = Migration()
  _ = at(edit world, 120)
  misled = at(edit world, 120, tricks: Tricks { stars: -80 })
  expect tell(misled)
    == "Misled by a trick on the stars, it puts south {-error_near(misled, -40)}° too far east."
}

test "weather takes the cues away" {
  var world = Migration()
  world.weather.paint(:haze, nest)
  world.weather.paint(:cloud, nest)
  by_day = at(edit world, 10)
  expect Cue.all.map(cue => availability(by_day, cue)) == ["only at dusk", "not out", "sensed"]
  expect tell(at(edit world, 50))
    == "It can't sense two cues to compare, so it keeps its corrections."

  world.weather.paint(:aurora, nest)
  blind = at(edit world, 50)
  expect Cue.all.map(cue => availability(blind, cue))
    == ["hidden by haze", "hidden by cloud", "lost in an aurora"]
}

test "a trick that the bird has already corrected for isn't blamed" {
  var world = Migration()
  turned = Tricks { stars: 70 }
  roost = at(edit world, 240, tricks: turned).traveler.at()
  _ = at(edit world, 280, tricks: Tricks { ..turned, magnet: Magnet { at: roost, turn: 120 } })
  night = at(edit world, 340, tricks: turned)
  expect angle.gap(0, night.needle(:stars) else panic("the night is clear")) < noticeable
  expect tell(night)
    == "A false correction to the field puts its south {-error_near(night, -40)}° too far east."
}

test "the cues aren't called true while one is turned a little" {
  var world = Migration()
  _ = at(edit world, 80, tricks: Tricks { sunset: 50 })
  expect not tell(at(edit world, 120, tricks: Tricks { stars: 8 })).contains("The cues are true")
}

// Reports on those of the first flock that are flying in the middle of their second night.
fn second_night(first_dusk: Tricks, since: Tricks = Tricks {}) -> List<Report> {
  var world = Migration()
  _ = at(edit world, 80, tricks: first_dusk)
  _ = at(edit world, 325, tricks: since)
  world.travelers
    .filter(one => one.flock == 0 and one.is_flying())
    .map(one => Report.on(one, world, since))
}

test "on the second night, what's left of a magnet's correction is blamed" {
  (turn, side) = each((120, "east."), (-120, "west."))
  misled = second_night(Tricks { magnet: Magnet { at: nest, turn } })
    .filter(report => angle.gap(0, report.traveler.bird.mind.compass(:field).correction) > 200)
  expect misled.size > 40
  for story in misled.map(tell) {
    expect story.starts_with("The cues are true, but a false correction") and story.ends_with(side)
    expect not story.contains("the stars")
  }
}

test "so is what's left of a false sunset's, in most birds" {
  stories = second_night(Tricks { sunset: 45 }).map(tell)
  blamed = stories.filter(story => not story.starts_with("Flying south"))
  expect blamed.size * 3 > stories.size * 2
  for story in blamed {
    expect story.starts_with("The cues are true, but a false correction")
      and story.ends_with("west.")
  }
}

test "and so is a trick that's only partly corrected for" {
  stories = second_night(Tricks {}, since: Tricks { stars: 70 }).map(tell)
  expect stories.size > 40
  for story in stories {
    expect story.contains("trick on the stars") and story.ends_with("west.")
  }
}

test "hardly any bird that was never tricked is said to be misled" {
  var world = Migration(), stories = List<Text>()
  for night in 0..8 {
    _ = at(edit world, night * 200 + 125)
    for one in world.travelers.filter(one => one.is_flying()) {
      stories.push(tell(Report.on(one, world, Tricks {})))
    }
  }

  expect stories.count(story => not story.starts_with("Flying south")) * 200 < stories.size
}

fn tricks_at(at: Vec2, turns: (i8?, i8?)) -> Tricks {
  Tricks { stars: turns.0 else 0, magnet: turns.1.map(turn => Magnet { at, turn }) }
}

// How far wrong a needle is, which is not at all if it can't be read.
fn error_of(report: Report, cue: Cue) -> Int { angle.gap(0, report.needle(cue) else 0) }

// How far wrong a needle would be, if the bird didn't misread its cue.
fn bias_of(report: Report, cue: Cue) -> Int {
  misreading = report.traveler.sky(95, Tricks {}).reading(cue)
  angle.turn(misreading, report.needle(cue) else misreading)
}

// The story is held up against what the same bird would sense with no tricks.
test "whatever was played at dusk and is played now, a story blames just what misleads the bird" (
  sunset: i8,
  at_dusk: (i8?, i8?),
  by_night: (i8?, i8?),
  keeps_stars: Bool,
) {
  var world = Migration()
  _ = at(edit world, 80, tricks: Tricks { ..tricks_at(nest, at_dusk), sunset: Int(sunset) % 91 })
  _ = at(edit world, 95)
  for one in world.travelers {
    tricks = tricks_at(one.at(), (if keeps_stars { at_dusk.0 } else { by_night.0 }, by_night.1))
    (report, untricked) = (Report.on(one, world, tricks), Report.on(one, world, Tricks {}))
    story = tell(report)
    is_far_off = angle.gap(0, report.south() else 0) >= 150
    is_pulled = Cue.all.any(cue => bias_of(report, cue).abs() >= 100)
    expect story.contains("too far") == is_far_off
    expect story.starts_with("Flying south") == not (is_far_off or is_pulled)
    if story.contains("The cues are true") { expect report.senses == untricked.senses }

    for cue in Cue.all {
      if story.contains("trick on {name_of(cue)}") {
        expect report.senses.reading(cue) != untricked.senses.reading(cue)
      } else if story.contains("correction to {name_of(cue)}") {
        expect one.bird.mind.compass(cue).correction != 0
      } else {
        continue
      }

      pull = bias_of(report, cue) * (if story.ends_with("west.") { 1 } else { -1 })
      expect if is_far_off { error_of(report, cue) >= 150 } else { pull >= 100 }
    }
  }
}

// Where the bird would put south, if one of its needles pointed true.
fn south_but_for(report: Report, cue: Cue) -> Angle {
  reading = angle.wrap(-report.traveler.bird.mind.compass(cue).correction)
  senses = match cue {
    :sunset => Senses { ..report.senses, sunset: reading }
    :stars => Senses { ..report.senses, stars: reading }
    :field => Senses { ..report.senses, field: reading }
  }

  Report { ..report, senses }.south() else panic("it senses that cue")
}

// What's blamed for a south that's too far to one side has to be pushing it to that side.
fn expect_fair_blame(report: Report) {
  story = tell(report)
  if not story.contains("too far") { return }
  side = if story.ends_with("west.") { 1 } else { -1 }
  for cue in Cue.all.filter(cue => story.contains(name_of(cue))) {
    expect south_but_for(report, cue) * side < (report.south() else 0) * side

    // A trick and a correction can pull one needle opposite ways, too.
    (trick, correction) =
      (report.turned.reading(cue), report.traveler.bird.mind.compass(cue).correction)
    if trick * correction < 0 {
      expect (trick + correction) * (if story.contains("trick") { trick } else { correction }) > 0
    }
  }
}

test "with any two tricks against any corrections, what's blamed pulls the way that south is out" {
  set_time_limit(3m)
  (sunset, stars, turn) = (each(0, 70), each(0, -100, 180), each(0, 120, -160))
  var world = Migration()
  _ = at(edit world, 80, tricks: Tricks { sunset, stars, magnet: Magnet { at: nest, turn } })
  _ = at(edit world, 95)
  for one in world.travelers.filter(one => one.id % 8 == 0) {
    for stars_now in -180..=180 by 10 {
      for turn_now in -180..=180 by 30 {
        tricks = Tricks { stars: stars_now, magnet: Magnet { at: one.at(), turn: turn_now } }
        expect_fair_blame(Report.on(one, world, tricks))
      }
    }
  }
}

// A false sunset scatters the flocks, and meals fill some of them early in the day.
test "on the ground, a story names just the stop that's within 32 miles, and feeding is a gain" {
  set_time_limit(3m)
  var world = Migration(), stories = Set<Text>()
  for tick in 0..1200 by 7 {
    _ = at(edit world, tick + 1, tricks: Tricks { sunset: 50 })
    if tick % 5 == 0 { world.feed(tick % 3) }
    next = migration.after_step(world, Tricks {}) else panic("a tick ends")
    for one in world.travelers.filter(one => not one.is_flying()) {
      report = Report.on(one, world, Tricks {})
      if report.conditions.phase == :dusk { continue }
      story = tell(report)
      for stop in stops.all {
        expect story.contains(stop.name) == ((stop.at - one.at()).length() <= 32)
      }

      later = next.travelers.first_where(other => other.id == one.id) else panic("it's young")
      expect story.starts_with("Feeding") == (later.bird.body.fat > one.bird.body.fat)
      stories.add(story.replace(stops.nearest(one.at()).name, "X"))
    }
  }

  expect stories.keys().sorted() == [
    "Feeding far from any named stop.",
    "Feeding near X.",
    "Resting far from any named stop.",
    "Resting near X.",
    "Too lean to fly. Waiting far from any named stop.",
    "Too lean to fly. Waiting near X.",
    "Waiting to leave X.",
    "Waiting to leave.",
  ]
}
