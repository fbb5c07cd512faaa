// Experiments, as the viewer runs and reads them.
import test_tabs { BrowserTab, becomes_true, css, role, wait }
import ./helpers { open_panels }
import ./page/lessons { Lesson }

with test_tabs

fn is_paused(tab: BrowserTab) -> Bool {
  tab.attribute(role(:button, "Pause"), "aria-pressed") == "true"
}

fn clock_of(tab: BrowserTab) -> Text { tab.texts(css(".clock h2")).join("") }

fn caption_of(tab: BrowserTab) -> Text { tab.texts(css(".caption p")).join("") }

fn wait_for_pause(tab: BrowserTab) { expect becomes_true(5s, () => is_paused(tab)) }

// A newly opened page with the weather off, where an experiment is waiting to be set up.
fn set_up() -> BrowserTab {
  tab = open_panels()
  tab.click("Weather")
  tab.click("New experiment")
  wait_for_pause(tab)
  tab
}

test "a new experiment removes the tricks, hurries to morning, and pauses on the new flock" {
  tab = open_panels()
  tab.set_frame_rate(each(4, 60))
  expect tab.is_disabled("End experiment") and tab.is_checked("One dusk only")
  tab.click("Pause")
  tab.press("e")
  expect tab.is_disabled("Remove tricks") and caption_of(tab) == "Hurrying on to morning…"
  if each(false, true) { tab.click("Fast forward") }

  wait(1s)
  expect is_paused(tab) and clock_of(tab) == "Day 8, daylight"
  expect caption_of(tab).starts_with("A new flock is at Tern Head.")
  expect tab.texts(css(".bird small")) == ["fledged on day 8"]

  // However many ticks the last frame was due, the flock has had just one.
  wait(5s)
  expect tab.texts(css(".fat span")) == ["9 units", "9 gained", "0 miles flown"]

  tab.click("Play")
  wait(3s)
  expect clock_of(tab) == "Day 8, daylight" and caption_of(tab) == ""
}

test "One dusk only removes the tricks as the first night falls, and on no other night" {
  is_on = each(true, false)
  tab = set_up()
  if not is_on { tab.click("One dusk only") }
  tab.type("Rotate the stars", "30")
  tab.press("m")
  tab.click("Play")
  wait(7800ms)
  expect clock_of(tab) == "Day 8, dusk" and tab.value("Rotate the stars") == "30"
  wait(100ms)
  expect clock_of(tab) == "Day 8, night" and tab.is_disabled("Remove tricks") == is_on

  if not is_on { tab.click("One dusk only") }
  tab.type("Rotate the stars", "40")
  tab.click("Fast forward")
  wait(6s)
  expect clock_of(tab) == "Day 9, night" and tab.value("Rotate the stars") == "40"
}

test "an experiment that's ended no longer hurries, pauses or removes a trick" {
  tab = open_panels()
  tab.click("New experiment")
  tab.click("End experiment")
  tab.type("Rotate the stars", "30")
  expect tab.is_disabled("End experiment") and caption_of(tab) == ""
  wait(2s)
  expect clock_of(tab) == "Day 7, dawn"
  wait(11s)
  expect clock_of(tab) == "Day 8, night" and tab.value("Rotate the stars") == "30"
}

test "a lesson's experiment has no pause and no switch, though it replaces one that had" {
  tab = open_panels()
  tab.click("New experiment")
  tab.click(Lesson.stars.title)
  wait(2s)
  expect not is_paused(tab) and tab.is_enabled("End experiment")

  tab.click("End the lesson")
  tab.type("Slide the sunset", "30")
  wait(9s)
  expect clock_of(tab) == "Day 8, night" and tab.value("Slide the sunset") == "30"
  expect tab.is_enabled("End experiment")
}

test "a new experiment ends a lesson, and ending a lesson's experiment doesn't" {
  tab = open_panels()
  tab.click(Lesson.sunset.title)
  wait(2s)
  tab.click("End experiment")
  expect tab.is_visible("End the lesson") and tab.value("Slide the sunset") == "45"

  tab.click("New experiment")
  expect not tab.is_visible("End the lesson") and tab.is_checked("Weather")
  wait_for_pause(tab)
  expect clock_of(tab) == "Day 9, daylight" and tab.is_disabled("Remove tricks")
}
