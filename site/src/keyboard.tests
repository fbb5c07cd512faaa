// The page's keys, and the tools and the tips as someone with only a keyboard reaches them.
import shading { vec2 }
import test_tabs { BrowserTab, css, role, wait }
import ./helpers {
  bird_of, drag, followed_in, is_paused, open_panels, pace_of, play_for, rows_of, set_up, story_of,
  tab_to, use_tool, world_after,
}
import ./world/migration { Migration }

with test_tabs

test "the keys pause the world, pick a flock, and put the magnet under it" {
  tab = open_panels()
  tab.press("p")
  expect is_paused(tab)
  tab.press("r")
  expect tab.is_disabled("Remove tricks")

  expect tab.texts(css(".bird small")) == ["fledged on day 5"]
  tab.press("n")
  expect tab.texts(css(".bird small")) == ["fledged on day 4"]
  expect story_of(tab).contains("Flying south")
  tab.press("m")
  expect story_of(tab).contains("Misled by a trick on the field")

  tab.press("f")
  expect pace_of(tab) == "Fast forward"
}

test "n takes the flocks from the newest to the oldest, and then comes round" {
  set_time_limit(3m)
  tab = set_up()
  for (bird, day) in [(560, 7), (480, 6), (400, 5), (320, 4), (240, 3), (159, 2), (640, 8)] {
    tab.press("n")
    expect bird_of(tab) == "Bird {bird} fledged on day {day}"
  }
}

test "f and p each switch between their own pace and Play, and ? opens the help" {
  set_time_limit(3m)
  tab = set_up()
  for (key, pace) in [
    ("f", "Fast forward"), ("f", "Play"), ("f", "Fast forward"), ("p", "Pause"), ("p", "Play"),
  ] {
    tab.press(key)
    expect pace_of(tab) == pace
  }

  expect tab.count(role(:dialog)) == 0
  tab.press("?")
  expect tab.is_visible(role(:dialog, "How it works"))
}

test "the cross stops at the map's edge, and a magnet there bends nothing" {
  set_time_limit(3m)
  tab = set_up()
  tab_to(tab, css("#map"))
  for _ in 0..10 { tab.press("up") }
  tab.press("enter")
  play_for(tab, 12400ms)
  [first] = rows_of(tab) else panic("one midnight has passed")
  expect first.tricks[0] == "magnet +120° (170 miles from Tern Head)" and first.bend == "0°"
}

test "someone with only a keyboard can paint an aurora over the followed bird" {
  tab = open_panels()
  tab.press("p")
  tab.press_in("Aurora", "enter")
  tab.focus(css("#map"))
  tab.press("enter")
  expect tab.has_text(css(".gauge.cue-field"), "lost in an aurora")
}

// Presses the arrows that move the map's cross this many miles, which have to be even.
fn nudge(tab: BrowserTab, miles: Int, back: Str, forth: Str) {
  key = if miles < 0 { back } else { forth }
  for _ in 0..miles.abs() / 30 { tab.press(key) }
  for _ in 0..miles.abs() % 30 / 2 { tab.press("shift+{key}") }
}

type Hand = idle | pointer | keyboard

// What the bird's panel says after a tool is used on a roost at dusk, and then what it says of the
// bird that's right there.
fn after_using(tool: Str, hand: Hand, world: Migration, east: Int, south: Int) -> List<Text> {
  tab = open_panels()
  tab.set_frame_rate(4)
  wait(10s)
  tab.click("Pause")
  tab.click("Weather")
  from = followed_in(tab, world).at()
  place = from + vec2(F32(east), F32(south))
  tab.press_in(tool, "enter")
  match hand {
    :idle => {}
    :pointer => drag(tab, place, place)
    :keyboard => {
      tab.focus(css("#map"))
      nudge(tab, east, "left", "right")
      nudge(tab, south, "up", "down")
      tab.press("enter")
    }
  }

  at_once = tab.texts(css(".bird"))
  use_tool(tab, "Follow", at: place)
  said = at_once + tab.texts(css(".bird"))
  tab.close()
  said
}

test "every tool does by the keys just what it does by the pointer" {
  set_time_limit(10m)
  tab = open_panels()
  tools = tab.texts(css(".tools button"))
  tab.close()
  expect tools.size >= 5

  dusk = world_after(101)
  for k, tool in tools {
    // These lead from the followed bird to Tern Head and to Palm Wells.
    (east, south) = if k % 2 == 0 { (218, -514) } else { (-102, 126) }
    by_pointer = after_using(tool, :pointer, dusk, east, south)
    expect by_pointer != after_using(tool, :idle, dusk, east, south)
    expect after_using(tool, :keyboard, dusk, east, south) == by_pointer
  }
}

test "every tip on the page can be reached by Tab" {
  set_time_limit(3m)
  tab = open_panels()
  tab.press("p")
  var tips = Set<Text>()
  for _ in 0..30 {
    tab.press("tab")
    wait(500ms)
    for tip in tab.texts(role(:tooltip)) { tips.add(tip) }
  }

  var reached = 0
  for tip in tips { reached += tab.count(css("[data-tip=\"{tip}\"]")) }
  expect reached > 0 and reached == tab.count(css("[data-tip]"))
}

test "tabbing to the weather's switch shows its tip" {
  tab = open_panels()
  tab.focus("Remove tricks")
  tab.press("tab")
  wait(1s)
  expect tab.is_focused("Weather") and tab.is_visible("Turn it off to clear the sky")
}
