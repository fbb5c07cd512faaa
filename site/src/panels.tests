// The page's text and controls.
import test_tabs { BrowserTab, css, open_blank_tab, open_tab, wait }
import ./helpers { world_after }

with test_tabs

// A tab with no GPU still runs the world and shows its text, and is far quicker.
fn open_panels() -> BrowserTab {
  tab = open_blank_tab()
  tab.set_frame_rate(10)
  tab.visit("/")
  wait(100ms)
  tab
}

test "a browser with no GPU is told so" {
  tab = open_tab("/")
  expect tab.is_visible("This page needs WebGPU.")
}

test "the sliders show their tricks, until those are removed" {
  tab = open_tab("/")
  tab.type("Slide the sunset", "-40")
  tab.type("Rotate the stars", "75")
  expect tab.texts(css(".slider .number")) == ["−40°", "+75°", "+90°"]

  tab.click("Remove tricks")
  expect tab.texts(css(".slider .number")) == ["0°", "0°", "+90°"]
  expect tab.is_disabled("Remove tricks")
}

test "the clock follows the day, at the pace that's chosen" {
  tab = open_panels()
  expect tab.texts(css(".clock h2")) == ["Day 7, night"]
  wait(3s)
  expect tab.texts(css(".clock h2")) == ["Day 7, dawn"]

  tab.click("Pause")
  wait(10s)
  expect tab.texts(css(".clock h2")) == ["Day 7, dawn"]

  tab.click("Fast forward")
  wait(2s)
  expect tab.texts(css(".clock h2")) == ["Day 8, dusk"]
  expect tab.is_visible("Birds are comparing their compasses.")
}

test "the page opens paused for someone who wants less motion" {
  tab = open_blank_tab()
  tab.set_reduced_motion(true)
  tab.visit("/")
  expect tab.attribute("Pause", "aria-pressed") == "true"
}

test "the tally accounts for all seven flocks" {
  tab = open_panels()
  tally = world_after(0).tally
  on_the_way = 7 * 80 - tally.arrived - tally.stayed - tally.drowned
  expect tally.arrived > 0
  expect tab.texts(css(".tally dt")) == ["On the way", "Arrived", "Gave up", "Lost at sea"]
  expect tab.texts(css(".tally dd"))
    == [on_the_way, tally.arrived, tally.stayed, tally.drowned].map(count => "{count}")
}
