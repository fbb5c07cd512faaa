// What a finger does in a phone's column, where it may mean to scroll or to work a control.
import shading { vec2 }
import test_tabs { BrowserTab, css, role, wait }
import ./helpers { dial_pixel, scroll_to, set_up_on_phone }

with test_tabs

const dial = css("#dial")

fn sliders_of(tab: BrowserTab) -> Text { tab.texts(css(".slider .number")).join(" ") }

// Moves a finger from a point of an element, and returns how far down that has scrolled the
// element.
fn swipe(tab: BrowserTab, target: Str, from: (F64, F64), right: F64 = 0.0, down: F64 = 0.0) -> F64 {
  before = tab.bounding_box(target)
  tab.finger_down(target, from.0, from.1)
  tab.finger_move(target, from.0 + right, from.1 + down)
  tab.finger_up()
  wait(1s)
  tab.bounding_box(target).y - before.y
}

test "a swipe down from a slider, on the way back to Play, scrolls and plays no trick" {
  set_time_limit(3m)
  tab = set_up_on_phone()
  for slider in ["Slide the sunset", "Rotate the stars", "Turn the magnet"] {
    scroll_to(tab, slider, 30.0)
    expect swipe(tab, slider, (280.0, 12.0), down: 250.0) > 200.0
    expect sliders_of(tab) == "0° 0° +120°"
  }

  tab.tap(role(:button, "Play"))
  wait(13s)
  expect tab.texts(css(".nights [data-heading]"))[7..] == ["0°", "none", "none"]
}

test "a swipe up from the dial scrolls, and doesn't turn the stars" {
  set_time_limit(3m)
  tab = set_up_on_phone()
  scroll_to(tab, dial, 10.0)
  expect swipe(tab, dial, (200.0, 200.0), down: -150.0) < -100.0
  expect sliders_of(tab) == "0° 0° +120°"
}

test "a finger can drag a slider's thumb, and tap its track" {
  set_time_limit(3m)
  (tab, slider) = (set_up_on_phone(), "Slide the sunset")
  scroll_to(tab, slider, 30.0)
  expect swipe(tab, slider, (tab.bounding_box(slider).width / 2.0, 12.0), right: 83.0) == 0.0
  expect sliders_of(tab) == "+45° 0° +120°"

  tab.finger_down(slider, 280.0, 12.0)
  tab.finger_up()
  expect sliders_of(tab) == "+58° 0° +120°"
}

test "a finger can drag the dial's sun straight up, and its stars sideways" {
  set_time_limit(3m)
  tab = set_up_on_phone()
  scroll_to(tab, dial, 10.0)
  expect swipe(tab, dial, dial_pixel(tab, vec2(-1, 0)), down: -69.0) == 0.0
  expect sliders_of(tab) == "+30° 0° +120°"
  expect swipe(tab, dial, (140.0, 60.0), right: 80.0) == 0.0
  expect sliders_of(tab) == "+30° +45° +120°"
}
