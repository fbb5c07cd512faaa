// The followed bird's panel, as the viewer reads it: which bird, its figures and its sentence.
import shading { Vec2, vec2 }
import test_tabs { BrowserTab, css, wait }
import ./helpers {
  bird_of, calm_world_at, clock_of, fat_of, open_panels, play_for, set_up, story_of, use_tool,
  world_after,
}
import ./page/words
import ./rules/angle

with test_tabs

test "the page opens on a bird that the magnet has misled" {
  tab = open_panels()
  expect story_of(tab).contains("A false correction to the field puts its south")
  wait(700ms)  // It's now out of the magnet's reach.
  expect story_of(tab).contains("a false correction puts its south")
  expect tab.count(css(".gauge.cue-field .large")) == 1
}

test "the panel gives the figures of the bird that's picked" {
  set_time_limit(3m)
  tab = open_panels()
  tab.click("Pause")
  picked = world_after(1).travelers.max_by(one => one.at().x) else panic("there are birds")
  use_tool(tab, "Follow", at: picked.at())

  (body, field) = (picked.bird.body, picked.bird.mind.compass(:field))
  correction = words.signed(angle.to_degrees(field.correction))
  expect bird_of(tab) == "Bird {picked.id + 1} fledged on day {picked.flock + 1}"
  expect tab.texts(css(".gauge.cue-field span"))
    == ["sensed", "trust {field.trust / 10}%", "correction {correction}"]
  expect fat_of(tab) == [
    "{body.fat} units",
    "{(body.fat + body.miles_flown).with_commas()} gained",
    "{body.miles_flown.with_commas()} miles flown",
  ]
}

test "a correction outlasts the trick that taught it, and the dusk after it" {
  tab = open_panels()
  tab.click("Weather")
  learned = tab.texts(css(".gauge.cue-field .large"))
  tab.click("Remove tricks")
  wait(7s)
  expect clock_of(tab) == "Day 8, daylight"
  expect learned.size == 1 and tab.texts(css(".gauge.cue-field .large")) == learned

  wait(5s)
  left = tab.texts(css(".gauge.cue-field .large"))
  expect left.size == 1 and left != learned

  wait(20s)
  expect tab.count(css(".gauge.cue-field .large")) == 0
}

test "when the followed bird arrives, the page takes up another" {
  set_time_limit(3m)
  tab = open_panels()
  use_tool(tab, "Follow", at: vec2(820, 1400))
  first = bird_of(tab)
  wait(9s)
  expect bird_of(tab) != first
}

// ## The sentence

fn follow(tab: BrowserTab, number: Int, at: Vec2) {
  use_tool(tab, "Follow", at: at)
  expect bird_of(tab) == "Bird {number} fledged on day 8"
}

test "stars that are turned a little pull a bird, and turned further they mislead it" {
  set_time_limit(3m)
  tab = set_up()
  play_for(tab, 12400ms)
  expect bird_of(tab) == "Bird 609 fledged on day 8"
  expect story_of(tab) == "Flying south by the stars and the field."
  for (stars, story) in [
    ("20", "A trick on the stars pulls it west."),
    ("-20", "A trick on the stars pulls it east."),
    ("40", "Misled by a trick on the stars, it puts south 17° too far west."),
  ] {
    tab.type("Rotate the stars", stars)
    expect story_of(tab) == story
  }
}

test "stars that pull west are blamed once they beat a correction that pulls east" {
  set_time_limit(3m)
  tab = set_up()
  use_tool(tab, "Magnet")
  play_for(tab, 12400ms)
  follow(tab, 635, vec2(908, 259))
  for (stars, story) in [
    ("0", "The cues are true, but a false correction puts its south 21° too far east."),
    ("50", "A false correction to the field pulls it east."),
    ("60", "Misled by a trick on the stars, it puts south 17° too far west."),
  ] {
    tab.type("Rotate the stars", stars)
    expect story_of(tab) == story
  }
}

test "stars that are turned right round are blamed, whichever way they pull" {
  set_time_limit(3m)
  tab = set_up()
  play_for(tab, 12400ms)
  tab.type("Rotate the stars", "180")
  expect story_of(tab) == "Misled by a trick on the stars, it puts south 84° too far east."

  other = calm_world_at(1525).travelers.first_where(one => one.id == 564) else panic("it's flying")
  follow(tab, 565, other.at())
  expect story_of(tab) == "Misled by a trick on the stars, it puts south 95° too far west."
}

test "a bird that has come down far from any stop isn't said to be near one" {
  set_time_limit(3m)
  tab = set_up()
  play_for(tab, 43s)
  follow(tab, 621, vec2(918, 544))
  expect fat_of(tab)[0] == "437 units"
  expect story_of(tab) == "Feeding far from any named stop."
  play_for(tab, 4900ms)
  expect clock_of(tab) == "Day 10, night" and story_of(tab) == "Waiting to leave."
}

test "a bird that's full is resting, and not feeding" {
  set_time_limit(3m)
  tab = set_up()
  expect story_of(tab) == "Feeding near Tern Head."
  tab.press("g")
  expect story_of(tab) == "Resting near Tern Head."
  play_for(tab, 7900ms)
  expect clock_of(tab) == "Day 8, night" and story_of(tab) == "Waiting to leave Tern Head."
}
