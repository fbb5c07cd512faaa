// The page's text and controls.
import shading { Vec2, vec2 }
import test_tabs { BrowserTab, becomes_true, css, open_blank_tab, open_tab, role, wait }
import ./helpers {
  bird_of, clock_of, dial_pixel, drag, fat_of, followed_in, is_paused, open_panels, pace_of,
  sliders_of, story_of, use_tool, world_after,
}
import ./page/lessons { Lesson }
import ./page/words
import ./rules/angle
import ./world/migration { Migration }

with test_tabs

test "a browser with no GPU is told so" {
  tab = open_tab("/")
  expect tab.is_visible("This page needs WebGPU.")
}

test "the sliders show their tricks, until those are removed" {
  tab = open_tab("/")
  tab.type("Slide the sunset", "-40")
  tab.type("Rotate the stars", "75")
  expect sliders_of(tab) == "−40° +75° +120°"

  tab.click("Remove tricks")
  expect sliders_of(tab) == "0° 0° +120°"
  expect tab.is_disabled("Remove tricks")
}

test "the clock follows the day, at the pace that's chosen" {
  tab = open_panels()
  expect clock_of(tab) == "Day 7, night"
  wait(2s)
  expect clock_of(tab) == "Day 7, dawn"

  tab.click("Pause")
  wait(10s)
  expect clock_of(tab) == "Day 7, dawn"

  tab.click("Fast forward")
  wait(2s)
  expect clock_of(tab) == "Day 8, dusk"
  expect tab.is_visible("Birds are comparing their compasses.")
}

test "the page opens paused for someone who wants less motion" {
  set_time_limit(3m)
  tab = open_blank_tab()
  tab.set_reduced_motion(true)
  tab.visit("/")
  expect is_paused(tab)
}

test "the tally accounts for all seven flocks" {
  tab = open_panels()
  tally = world_after(0).tally
  on_the_way = 7 * 80 - tally.arrived - tally.stayed - tally.drowned
  expect tally.arrived > 0
  expect tab.texts(css(".tally dt")) == ["On the way", "Arrived", "Gave up", "Lost at sea"]
  expect tab.texts(css(".tally dd"))
    == [on_the_way, tally.arrived, tally.stayed, tally.drowned].map(count => "{count}")
}

test "the page opens on a bird that the magnet has misled" {
  tab = open_panels()
  expect story_of(tab).contains("A false correction to the field puts its south")
  wait(700ms)  // It's now out of the magnet's reach.
  expect story_of(tab).contains("a false correction puts its south")
  expect tab.count(css(".gauge.cue-field .large")) == 1
}

test "the panel gives the figures of the bird that's picked" {
  set_time_limit(3m)
  tab = open_panels()
  tab.click("Pause")
  picked = world_after(1).travelers.max_by(one => one.at().x) else panic("there are birds")
  use_tool(tab, "Follow", at: picked.at())

  (body, field) = (picked.bird.body, picked.bird.mind.compass(:field))
  correction = words.signed(angle.to_degrees(field.correction))
  expect bird_of(tab) == "Bird {picked.id + 1} fledged on day {picked.flock + 1}"
  expect tab.texts(css(".gauge.cue-field span"))
    == ["sensed", "trust {field.trust / 10}%", "correction {correction}"]
  expect fat_of(tab) == [
    "{body.fat} units",
    "{(body.fat + body.miles_flown).with_commas()} gained",
    "{body.miles_flown.with_commas()} miles flown",
  ]
}

test "a correction outlasts the trick that taught it, and the dusk after it" {
  tab = open_panels()
  tab.click("Weather")
  learned = tab.texts(css(".gauge.cue-field .large"))
  tab.click("Remove tricks")
  wait(7s)
  expect clock_of(tab) == "Day 8, daylight"
  expect learned.size == 1 and tab.texts(css(".gauge.cue-field .large")) == learned

  wait(5s)
  left = tab.texts(css(".gauge.cue-field .large"))
  expect left.size == 1 and left != learned

  wait(20s)
  expect tab.count(css(".gauge.cue-field .large")) == 0
}

test "when the followed bird arrives, the page takes up another" {
  set_time_limit(3m)
  tab = open_panels()
  use_tool(tab, "Follow", at: vec2(820, 1400))
  first = bird_of(tab)
  wait(9s)
  expect bird_of(tab) != first
}

fn drag_sky(tab: BrowserTab, path: [Vec2]) {
  for k, at in path {
    (x, y) = dial_pixel(tab, at)
    tab.point_at(css("#dial"), x, y)
    if k == 0 { tab.pointer_down() }
  }

  tab.pointer_up()
}

test "the sun slides along the dial's horizon, and the stars turn with the pointer" {
  set_time_limit(3m)
  tab = open_panels()
  drag_sky(tab, [vec2(-1, 0), vec2(-0.7, -0.7)])
  drag_sky(tab, [vec2(0, -0.6), vec2(0.6, 0)])
  expect sliders_of(tab) == "+45° +90° +120°"

  drag_sky(tab, [vec2(-0.7, -0.7), vec2(0.7, 0.7)])
  drag_sky(tab, [vec2(0, 0.6), vec2(-0.5, -0.5)])
  expect sliders_of(tab) == "−90° −135° +120°"
}

test "a stop's name is written where the stop is" {
  set_time_limit(3m)
  tab = open_panels()
  tab.resize(1400, 900)
  (map, name) = (tab.bounding_box(css("#map")), tab.bounding_box(css(".stop", text: "Heron Marsh")))
  east = (name.x + name.width / 2.0 - map.x) / map.width * 1500.0
  south = (name.y + name.height - map.y) / map.height * 1500.0
  expect (east - 630.0).abs() < 2.0 and 570.0 < south < 600.0
}

test "the legend names each color of trail" {
  expect open_panels().texts(css(".legend li")) == [
    "by the stars", "by the field", "by both", "by no compass", "misled", "the followed bird",
    "a twin",
  ]
}

test "a lesson plays its trick, tells its story, and leaves the world as it found it" {
  set_time_limit(3m)
  tab = open_panels()
  tab.click("A false sunset")
  expect tab.texts(role(:status)) == ["Clearing the sky, and hurrying on to morning…"]
  expect not tab.is_checked("Weather")

  wait(2s)
  expect tab.texts(role(:status)) == ["Today the sun will set in the wrong place."]
  expect tab.value("Slide the sunset") == "45" and story_of(tab).contains("Tern Head")

  wait(15s)
  expect tab.value("Slide the sunset") == "0" and story_of(tab).contains("false correction")

  wait(70s)
  expect not tab.is_visible("End the lesson") and tab.is_checked("Weather")
}

test "on a lesson's second night, the caption and the panel both blame yesterday's correction" {
  set_time_limit(3m)
  tab = open_panels()
  tab.set_frame_rate(4)
  tab.click(each("A magnet at dusk", "A false sunset"))
  wait(48s)
  expect clock_of(tab) == "Day 9, night"
  expect tab.has_text(role(:status), "This is yesterday's correction")
  expect story_of(tab).contains("The cues are true, but a false correction")

  wait(29s)
  expect tab.has_text(role(:status), "nearly recovered")
}

test "a lesson can be swapped for another, or ended early" {
  tab = open_panels()
  tab.click("A magnet at dusk")
  tab.click("A false sunset")
  wait(2s)
  tab.click("End the lesson")
  expect tab.is_disabled("Remove tricks") and tab.is_checked("Weather")
  expect tab.texts(css(".caption")) == [""]
}

test "a lesson follows one of its own fledglings, though misled birds have strayed to their nest" {
  set_time_limit(3m)
  tab = open_panels()
  tab.set_frame_rate(4)
  tab.type("Slide the sunset", "90")
  tab.click("Fast forward")
  wait(35s)
  tab.click("A turned sky")
  wait(2s)
  expect clock_of(tab) == "Day 15, daylight"
  expect tab.texts(css(".bird small")) == ["fledged on day 15"]
}

test "moving a lesson's magnet doesn't turn it" {
  tab = open_panels()
  tab.click("A magnet at dusk")
  wait(2s)
  expect tab.value("Turn the magnet") == "-120"
  tab.press("m")
  expect tab.value("Turn the magnet") == "-120"
}

test "a trick that's set up during a lesson's last caption outlasts the lesson" {
  set_time_limit(3m)
  tab = open_panels()
  tab.click("A flock divided")
  wait(26s)
  tab.type("Slide the sunset", "30")
  expect tab.is_visible("End the lesson")
  wait(6s)
  expect not tab.is_visible("End the lesson") and tab.value("Slide the sunset") == "30"
}

test "weather that's switched off during a lesson stays off" {
  tab = open_panels()
  tab.click("A flock divided")
  tab.click("Weather")
  tab.click("Weather")
  tab.click("End the lesson")
  expect not tab.is_checked("Weather")
}

// What the three sliders and the weather's switch show.
data Settings { sunset: Text, stars: Text, magnet: Text, has_weather: Bool }

fn settings_of(tab: BrowserTab) -> Settings {
  Settings {
    sunset: tab.value("Slide the sunset"),
    stars: tab.value("Rotate the stars"),
    magnet: tab.value("Turn the magnet"),
    has_weather: tab.is_checked("Weather"),
  }
}

type Touch = sunset | stars | turn_magnet | move_magnet | weather

// Works one control, and makes the change to the settings that the viewer meant by it.
fn work(tab: BrowserTab, touch: Touch, edit meant: Settings) {
  match touch {
    :sunset => {
      meant.sunset = "11"
      tab.type("Slide the sunset", meant.sunset)
    }
    :stars => {
      meant.stars = "-22"
      tab.type("Rotate the stars", meant.stars)
    }
    :turn_magnet => {
      meant.magnet = "33"
      tab.type("Turn the magnet", meant.magnet)
    }
    :move_magnet => tab.press("m")
    :weather => {
      meant.has_weather = not meant.has_weather
      tab.click("Weather")
    }
  }
}

// Starts a lesson, and pauses it once its trick is being played.
fn pause_in(tab: BrowserTab, lesson: Lesson) {
  tab.click(lesson.title)
  expect becomes_true(30s, () => not tab.is_disabled("Remove tricks"))
  tab.click("Pause")
}

test "in any lesson, each control changes its own setting and no other" {
  set_time_limit(5m)
  lesson = Lesson.all[each(0..Lesson.all.size)]
  tab = open_panels()
  tab.set_frame_rate(4)
  for first in 0..Touch.all.size {
    pause_in(tab, lesson)
    var meant = settings_of(tab)
    for k in 0..Touch.all.size {
      work(tab, Touch.all[(first + k) % Touch.all.size], edit meant)
      expect settings_of(tab) == meant
    }
  }
}

test "ending any lesson takes back its own trick, and keeps whatever the viewer has set" {
  set_time_limit(5m)
  lesson = Lesson.all[each(0..Lesson.all.size)]
  tab = open_panels()
  tab.set_frame_rate(4)
  for touch in Touch.all {
    had_weather = tab.is_checked("Weather")
    pause_in(tab, lesson)
    var meant = settings_of(tab)

    // Twice, so that the switch ends up where the lesson had put it.
    for _ in 0..2 { work(tab, touch, edit meant) }
    tab.click("End the lesson")
    now = settings_of(tab)
    expect now.sunset == if touch == :sunset { meant.sunset } else { "0" }
    expect now.stars == if touch == :stars { meant.stars } else { "0" }
    expect now.has_weather == (had_weather and touch != :weather)

    has_magnet = touch == :move_magnet or (touch == :turn_magnet and lesson is :magnet | :split)
    expect not has_magnet or now.magnet == meant.magnet
    expect tab.is_enabled("Remove tricks") == (has_magnet or touch is :sunset | :stars)
  }
}

test "the keys pause the world, pick a flock, and put the magnet under it" {
  tab = open_panels()
  tab.press("p")
  expect is_paused(tab)
  tab.press("r")
  expect tab.is_disabled("Remove tricks")

  expect tab.texts(css(".bird small")) == ["fledged on day 5"]
  tab.press("n")
  expect tab.texts(css(".bird small")) == ["fledged on day 4"]
  expect story_of(tab).contains("Flying south")
  tab.press("m")
  expect story_of(tab).contains("Misled by a trick on the field")

  tab.press("f")
  expect pace_of(tab) == "Fast forward"
}

test "someone with only a keyboard can paint an aurora over the followed bird" {
  tab = open_panels()
  tab.press("p")
  tab.press_in("Aurora", "enter")
  tab.focus(css("#map"))
  tab.press("enter")
  expect tab.has_text(css(".gauge.cue-field"), "lost in an aurora")
}

// Presses the arrows that move the map's cross this many miles, which have to be even.
fn nudge(tab: BrowserTab, miles: Int, back: Str, forth: Str) {
  key = if miles < 0 { back } else { forth }
  for _ in 0..miles.abs() / 30 { tab.press(key) }
  for _ in 0..miles.abs() % 30 / 2 { tab.press("shift+{key}") }
}

type Hand = idle | pointer | keyboard

// What the bird's panel says after a tool is used on a roost at dusk, and then what it says of the
// bird that's right there.
fn after_using(tool: Str, hand: Hand, world: Migration, east: Int, south: Int) -> List<Text> {
  tab = open_panels()
  tab.set_frame_rate(4)
  wait(10s)
  tab.click("Pause")
  tab.click("Weather")
  from = followed_in(tab, world).at()
  place = from + vec2(F32(east), F32(south))
  tab.press_in(tool, "enter")
  match hand {
    :idle => {}
    :pointer => drag(tab, place, place)
    :keyboard => {
      tab.focus(css("#map"))
      nudge(tab, east, "left", "right")
      nudge(tab, south, "up", "down")
      tab.press("enter")
    }
  }

  at_once = tab.texts(css(".bird"))
  use_tool(tab, "Follow", at: place)
  said = at_once + tab.texts(css(".bird"))
  tab.close()
  said
}

test "every tool does by the keys just what it does by the pointer" {
  set_time_limit(10m)
  tab = open_panels()
  tools = tab.texts(css(".tools button"))
  tab.close()
  expect tools.size >= 5

  dusk = world_after(101)
  for k, tool in tools {
    // These lead from the followed bird to Tern Head and to Palm Wells.
    (east, south) = if k % 2 == 0 { (218, -514) } else { (-102, 126) }
    by_pointer = after_using(tool, :pointer, dusk, east, south)
    expect by_pointer != after_using(tool, :idle, dusk, east, south)
    expect after_using(tool, :keyboard, dusk, east, south) == by_pointer
  }
}

test "every tip on the page can be reached by Tab" {
  set_time_limit(3m)
  tab = open_panels()
  tab.press("p")
  var tips = Set<Text>()
  for _ in 0..30 {
    tab.press("tab")
    wait(500ms)
    for tip in tab.texts(role(:tooltip)) { tips.add(tip) }
  }

  var reached = 0
  for tip in tips { reached += tab.count(css("[data-tip=\"{tip}\"]")) }
  expect reached > 0 and reached == tab.count(css("[data-tip]"))
}

test "tabbing to the weather's switch shows its tip" {
  tab = open_panels()
  tab.focus("Remove tricks")
  tab.press("tab")
  wait(1s)
  expect tab.is_focused("Weather") and tab.is_visible("Turn it off to clear the sky")
}

test "the help opens and closes" {
  tab = open_panels()
  tab.click("How it works")
  expect tab.has_text(role(:dialog), "Each mile costs one unit of fat")
  expect tab.has_text(role(:dialog), "Each of the flock's 80 birds has a twin")
  expect tab.has_text(role(:dialog), "“Feed the flock” is one meal")
  expect tab.has_text(css(".shortcuts"), "New experiment")
  expect tab.texts(css(".shortcuts"))[0].contains("Feed the flock G")
  tab.click("Close")
  expect tab.count(role(:dialog)) == 0
}

test "the map, the tools and the panels fit side by side in any window" {
  set_time_limit(3m)
  (width, height) = each((1440, 900), (900, 600), (390, 800), (360, 640))
  tab = open_panels()
  tab.resize(width, height)
  (map, tools) = (tab.bounding_box(css("#map")), tab.bounding_box(css(".tools")))
  for box in [map, tools] {
    expect box.x >= 0.0 and box.x + box.width <= F64(width) and box.y + box.height <= F64(height)
    expect tab.bounding_boxes(css(".panel section")).all(panel => not panel.overlaps(box))
  }

  expect map.width >= 360.0 and not map.overlaps(tools)
}

test "the Follow button is on the screen of a phone that's on its side" {
  set_time_limit(3m)
  tab = open_panels()
  tab.resize(568, 320)
  button = tab.bounding_box("Follow")
  expect button.x + button.width <= 568.0
}

test "every tool is wholly on the screen and clear of the panels, in windows from 320 pixels up" {
  set_time_limit(5m)
  tab = open_panels()
  tab.click("Pause")
  sides = [320, 360, 440, 559, 560, 640, 780, 1149, 1150]
  for width in sides {
    for height in sides {
      tab.resize(width, height)
      panels = tab.bounding_boxes(css(".panel section"))
      for box in tab.bounding_boxes(css(".tools button")) {
        expect box.x >= 0.0 and box.x + box.width <= F64(width)
        expect box.y >= 0.0 and box.y + box.height <= F64(height)
        expect panels.all(panel => not panel.overlaps(box))
      }
    }
  }
}

test "no run of clicks and keys makes the page panic" {
  set_time_limit(3m)
  open_panels().run_random_steps(40)
}
