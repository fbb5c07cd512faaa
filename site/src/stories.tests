// The panel's sentence about the followed bird, as the viewer reads it.
import shading { Vec2, vec2 }
import test_tabs { BrowserTab, css }
import ./helpers { bird_of, calm_world_at, clock_of, fat_of, play_for, set_up, story_of, use_tool }
import ./world/tricks { Tricks }

with test_tabs

fn follow(tab: BrowserTab, number: Int, at: Vec2) {
  use_tool(tab, "Follow", at: at)
  expect bird_of(tab) == "Bird {number} fledged on day 8"
}

test "stars that pull west are blamed once they beat a correction that pulls east" {
  set_time_limit(3m)
  tab = set_up()
  use_tool(tab, "Magnet")
  play_for(tab, 12400ms)
  follow(tab, 635, vec2(908, 259))
  for (stars, story) in [
    ("0", "The cues are true, but a false correction puts its south 21° too far east."),
    ("50", "A false correction to the field pulls it east."),
    ("60", "Misled by a trick on the stars, it puts south 17° too far west."),
  ] {
    tab.type("Rotate the stars", stars)
    expect story_of(tab) == story
  }
}

test "stars that are turned right round are blamed, whichever way they pull" {
  set_time_limit(3m)
  tab = set_up()
  play_for(tab, 12400ms)
  tab.type("Rotate the stars", "180")
  expect story_of(tab) == "Misled by a trick on the stars, it puts south 84° too far east."

  other = calm_world_at(1525).travelers.first_where(one => one.id == 564) else panic("it's flying")
  follow(tab, 565, other.at())
  expect story_of(tab) == "Misled by a trick on the stars, it puts south 95° too far west."
}

test "a bird that has come down far from any stop isn't said to be near one" {
  set_time_limit(3m)
  tab = set_up()
  play_for(tab, 43s)
  follow(tab, 621, vec2(918, 544))
  expect fat_of(tab)[0] == "437 units"
  expect story_of(tab) == "Feeding far from any named stop."
  play_for(tab, 4900ms)
  expect clock_of(tab) == "Day 10, night" and story_of(tab) == "Waiting to leave."
}

test "a bird that's full is resting, and not feeding" {
  set_time_limit(3m)
  tab = set_up()
  expect story_of(tab) == "Feeding near Tern Head."
  tab.press("g")
  expect story_of(tab) == "Resting near Tern Head."
  play_for(tab, 7900ms)
  expect clock_of(tab) == "Day 8, night" and story_of(tab) == "Waiting to leave Tern Head."
}
