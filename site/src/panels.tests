// The clock, the sliders, the dial, the tally, the legend and the help.
import shading { Vec2, vec2 }
import test_tabs { BrowserTab, css, open_blank_tab, open_tab, role, wait }
import ./helpers { clock_of, dial_pixel, is_paused, open_panels, sliders_of, world_after }

with test_tabs

test "a browser with no GPU is told so" {
  tab = open_tab("/")
  expect tab.is_visible("This page needs WebGPU.")
}

test "the sliders show their tricks, until those are removed" {
  tab = open_tab("/")
  tab.type("Slide the sunset", "-40")
  tab.type("Rotate the stars", "75")
  expect sliders_of(tab) == "−40° +75° +120°"

  tab.click("Remove tricks")
  expect sliders_of(tab) == "0° 0° +120°"
  expect tab.is_disabled("Remove tricks")
}

test "the clock follows the day, at the pace that's chosen" {
  tab = open_panels()
  expect clock_of(tab) == "Day 7, night"
  wait(2s)
  expect clock_of(tab) == "Day 7, dawn"

  tab.click("Pause")
  wait(10s)
  expect clock_of(tab) == "Day 7, dawn"

  tab.click("Fast forward")
  wait(2s)
  expect clock_of(tab) == "Day 8, dusk"
  expect tab.is_visible("Birds are comparing their compasses.")
}

test "the page opens paused for someone who wants less motion" {
  set_time_limit(3m)
  tab = open_blank_tab()
  tab.set_reduced_motion(true)
  tab.visit("/")
  expect is_paused(tab)
}

test "the tally accounts for all seven flocks" {
  tab = open_panels()
  tally = world_after(0).tally
  on_the_way = 7 * 80 - tally.arrived - tally.stayed - tally.drowned
  expect tally.arrived > 0
  expect tab.texts(css(".tally dt")) == ["On the way", "Arrived", "Gave up", "Lost at sea"]
  expect tab.texts(css(".tally dd"))
    == [on_the_way, tally.arrived, tally.stayed, tally.drowned].map(count => "{count}")
}

fn drag_sky(tab: BrowserTab, path: [Vec2]) {
  for k, at in path {
    (x, y) = dial_pixel(tab, at)
    tab.point_at(css("#dial"), x, y)
    if k == 0 { tab.pointer_down() }
  }

  tab.pointer_up()
}

test "the sun slides along the dial's horizon, and the stars turn with the pointer" {
  set_time_limit(3m)
  tab = open_panels()
  drag_sky(tab, [vec2(-1, 0), vec2(-0.7, -0.7)])
  drag_sky(tab, [vec2(0, -0.6), vec2(0.6, 0)])
  expect sliders_of(tab) == "+45° +90° +120°"

  drag_sky(tab, [vec2(-0.7, -0.7), vec2(0.7, 0.7)])
  drag_sky(tab, [vec2(0, 0.6), vec2(-0.5, -0.5)])
  expect sliders_of(tab) == "−90° −135° +120°"
}

test "the mouse keeps hold of a slider or the dial when it's dragged off, until it's let go" {
  set_time_limit(3m)
  (tab, slider, dial) = (open_panels(), "Rotate the stars", css("#dial"))
  width = tab.bounding_box(slider).width
  tab.point_at(slider, width / 2.0, 12.0)
  tab.pointer_down()
  tab.point_at(slider, width + 80.0, 90.0)
  tab.pointer_up()
  expect sliders_of(tab) == "0° +180° +120°"

  drag_sky(tab, [vec2(0, -0.6), vec2(2, 0)])
  (x, y) = dial_pixel(tab, vec2(0, 0.6))
  tab.point_at(dial, x, y)
  expect sliders_of(tab) == "0° −90° +120°"
}

test "the legend names each color of trail" {
  expect open_panels().texts(css(".legend li")) == [
    "by the stars", "by the field", "by both", "by no compass", "misled", "the followed bird",
    "a twin",
  ]
}

test "the help opens and closes" {
  tab = open_panels()
  tab.click("How it works")
  expect tab.has_text(role(:dialog), "Each mile costs one unit of fat")
  expect tab.has_text(role(:dialog), "Each of the flock's 80 birds has a twin")
  expect tab.has_text(role(:dialog), "“Feed the flock” is one meal")
  expect tab.has_text(css(".shortcuts"), "New experiment")
  expect tab.texts(css(".shortcuts"))[0].contains("Feed the flock G")
  tab.click("Close")
  expect tab.count(role(:dialog)) == 0
}

test "no run of clicks and keys makes the page panic" {
  set_time_limit(3m)
  open_panels().run_random_steps(40)
}
