// The lessons under "Show me", as the viewer starts, changes and ends them.
import test_tabs { BrowserTab, becomes_true, css, role, wait }
import ./helpers { bird_of, caption_of, clock_of, open_panels, set_up, sliders_of, story_of }
import ./page/lessons { Lesson }

with test_tabs

test "a lesson plays its trick, tells its story, and leaves the world as it found it" {
  set_time_limit(3m)
  tab = open_panels()
  tab.click("A false sunset")
  expect tab.texts(role(:status)) == ["Clearing the sky, and hurrying on to morning…"]
  expect not tab.is_checked("Weather")

  wait(2s)
  expect tab.texts(role(:status)) == ["Today the sun will set in the wrong place."]
  expect tab.value("Slide the sunset") == "45" and story_of(tab).contains("Tern Head")

  wait(15s)
  expect tab.value("Slide the sunset") == "0" and story_of(tab).contains("false correction")

  wait(70s)
  expect not tab.is_visible("End the lesson") and tab.is_checked("Weather")
}

test "a lesson hurries to its morning, and then gives each caption its time" {
  set_time_limit(3m)
  tab = set_up()
  tab.click("A flock divided")
  var last = "Clearing the sky, and hurrying on to morning…", now = 0s
  expect caption_of(tab) == last
  for (time, caption) in [
    (3500ms, "A magnet lies under the flock, and haze will hide the sunset."),
    (8500ms, "With no referee, each bird believes the compass that it trusts more."),
    (
      14500ms,
      "Some corrected the field by the stars, and others the stars by the field. The flock splits in two.",
    ),
    (31500ms, ""),
  ] {
    wait(time - 1s - now)
    expect caption_of(tab) == last
    wait(2s)
    expect caption_of(tab) == caption
    (last, now) = (caption, time + 1s)
  }
}

test "a lesson turns its own magnet, and gives the viewer's turn back" {
  set_time_limit(3m)
  tab = set_up()
  tab.type("Turn the magnet", "33")
  tab.click("A magnet at dusk")
  wait(6s)
  expect bird_of(tab) == "Bird 672 fledged on day 9" and sliders_of(tab) == "0° 0° +120°"
  tab.click("End the lesson")
  expect sliders_of(tab) == "0° 0° +33°"
  expect tab.is_disabled("Remove tricks") and not tab.is_checked("Weather")
}

test "on a lesson's second night, the caption and the panel both blame yesterday's correction" {
  set_time_limit(3m)
  tab = open_panels()
  tab.set_frame_rate(4)
  tab.click(each("A magnet at dusk", "A false sunset"))
  wait(48s)
  expect clock_of(tab) == "Day 9, night"
  expect tab.has_text(role(:status), "This is yesterday's correction")
  expect story_of(tab).contains("The cues are true, but a false correction")

  wait(29s)
  expect tab.has_text(role(:status), "nearly recovered")
}

test "a lesson can be swapped for another, or ended early" {
  tab = open_panels()
  tab.click("A magnet at dusk")
  tab.click("A false sunset")
  wait(2s)
  tab.click("End the lesson")
  expect tab.is_disabled("Remove tricks") and tab.is_checked("Weather")
  expect tab.texts(css(".caption")) == [""]
}

test "a lesson follows one of its own fledglings, though misled birds have strayed to their nest" {
  set_time_limit(3m)
  tab = open_panels()
  tab.set_frame_rate(4)
  tab.type("Slide the sunset", "90")
  tab.click("Fast forward")
  wait(35s)
  tab.click("A turned sky")
  wait(2s)
  expect clock_of(tab) == "Day 15, daylight"
  expect tab.texts(css(".bird small")) == ["fledged on day 15"]
}

test "moving a lesson's magnet doesn't turn it" {
  tab = open_panels()
  tab.click("A magnet at dusk")
  wait(2s)
  expect tab.value("Turn the magnet") == "-120"
  tab.press("m")
  expect tab.value("Turn the magnet") == "-120"
}

test "a trick that's set up during a lesson's last caption outlasts the lesson" {
  set_time_limit(3m)
  tab = open_panels()
  tab.click("A flock divided")
  wait(26s)
  tab.type("Slide the sunset", "30")
  expect tab.is_visible("End the lesson")
  wait(6s)
  expect not tab.is_visible("End the lesson") and tab.value("Slide the sunset") == "30"
}

test "weather that's switched off during a lesson stays off" {
  tab = open_panels()
  tab.click("A flock divided")
  tab.click("Weather")
  tab.click("Weather")
  tab.click("End the lesson")
  expect not tab.is_checked("Weather")
}

// What the three sliders and the weather's switch show.
data Settings { sunset: Text, stars: Text, magnet: Text, has_weather: Bool }

fn settings_of(tab: BrowserTab) -> Settings {
  Settings {
    sunset: tab.value("Slide the sunset"),
    stars: tab.value("Rotate the stars"),
    magnet: tab.value("Turn the magnet"),
    has_weather: tab.is_checked("Weather"),
  }
}

type Touch = sunset | stars | turn_magnet | move_magnet | weather

// Works one control, and makes the change to the settings that the viewer meant by it.
fn work(tab: BrowserTab, touch: Touch, edit meant: Settings) {
  match touch {
    :sunset => {
      meant.sunset = "11"
      tab.type("Slide the sunset", meant.sunset)
    }
    :stars => {
      meant.stars = "-22"
      tab.type("Rotate the stars", meant.stars)
    }
    :turn_magnet => {
      meant.magnet = "33"
      tab.type("Turn the magnet", meant.magnet)
    }
    :move_magnet => tab.press("m")
    :weather => {
      meant.has_weather = not meant.has_weather
      tab.click("Weather")
    }
  }
}

// Starts a lesson, and pauses it once its trick is being played.
fn pause_in(tab: BrowserTab, lesson: Lesson) {
  tab.click(lesson.title)
  expect becomes_true(30s, () => not tab.is_disabled("Remove tricks"))
  tab.click("Pause")
}

test "in any lesson, each control changes its own setting and no other" {
  set_time_limit(5m)
  lesson = Lesson.all[each(0..Lesson.all.size)]
  tab = open_panels()
  tab.set_frame_rate(4)
  for first in 0..Touch.all.size {
    pause_in(tab, lesson)
    var meant = settings_of(tab)
    for k in 0..Touch.all.size {
      work(tab, Touch.all[(first + k) % Touch.all.size], edit meant)
      expect settings_of(tab) == meant
    }
  }
}

test "ending any lesson takes back its own trick, and keeps whatever the viewer has set" {
  set_time_limit(5m)
  lesson = Lesson.all[each(0..Lesson.all.size)]
  tab = open_panels()
  tab.set_frame_rate(4)
  for touch in Touch.all {
    had_weather = tab.is_checked("Weather")
    pause_in(tab, lesson)
    var meant = settings_of(tab)

    // Twice, so that the switch ends up where the lesson had put it.
    for _ in 0..2 { work(tab, touch, edit meant) }
    tab.click("End the lesson")
    now = settings_of(tab)
    expect now.sunset == if touch == :sunset { meant.sunset } else { "0" }
    expect now.stars == if touch == :stars { meant.stars } else { "0" }
    expect now.has_weather == (had_weather and touch != :weather)

    has_magnet = touch == :move_magnet or (touch == :turn_magnet and lesson is :magnet | :split)
    expect not has_magnet or now.magnet == meant.magnet
    expect tab.is_enabled("Remove tricks") == (has_magnet or touch is :sunset | :stars)
  }
}
