// What a finger does in a phone's column, where it may mean to scroll or to work a control.
import shading { vec2 }
import test_tabs { BoundingBox, BrowserTab, css, role, wait }
import ./helpers { dial_pixel, rows_of, scroll_to, set_up_on_phone, sliders_of }

with test_tabs

const dial = css("#dial")
const page = css("main")

// Moves a finger from a point of an element, and returns how far down that has scrolled the
// element.
fn swipe(tab: BrowserTab, target: Str, from: (F64, F64), right: F64 = 0.0, down: F64 = 0.0) -> F64 {
  before = tab.bounding_box(target)
  tab.finger_down(target, from.0, from.1)
  tab.finger_move(target, from.0 + right, from.1 + down)
  tab.finger_up()
  wait(1s)
  tab.bounding_box(target).y - before.y
}

test "a swipe down from a slider, on the way back to Play, scrolls and plays no trick" {
  set_time_limit(3m)
  tab = set_up_on_phone()
  for slider in ["Slide the sunset", "Rotate the stars", "Turn the magnet"] {
    scroll_to(tab, slider, 30.0)
    expect swipe(tab, slider, (280.0, 12.0), down: 250.0) > 200.0
    expect sliders_of(tab) == "0° 0° +120°"
  }

  tab.tap(role(:button, "Play"))
  wait(13s)
  [first] = rows_of(tab) else panic("one midnight has passed")
  expect first.bend == "0°" and first.tricks == ["none", "none"]
}

test "a swipe up from the dial scrolls, and doesn't turn the stars" {
  set_time_limit(3m)
  tab = set_up_on_phone()
  scroll_to(tab, dial, 10.0)
  expect swipe(tab, dial, (200.0, 200.0), down: -150.0) < -100.0
  expect sliders_of(tab) == "0° 0° +120°"
}

test "a finger can drag a slider's thumb, and tap its track" {
  set_time_limit(3m)
  (tab, slider) = (set_up_on_phone(), "Slide the sunset")
  scroll_to(tab, slider, 30.0)
  expect swipe(tab, slider, (tab.bounding_box(slider).width / 2.0, 12.0), right: 83.0) == 0.0
  expect sliders_of(tab) == "+45° 0° +120°"

  tab.finger_down(slider, 280.0, 12.0)
  tab.finger_up()
  expect sliders_of(tab) == "+58° 0° +120°"
}

test "a finger can drag the dial's sun straight up, and its stars sideways" {
  set_time_limit(3m)
  tab = set_up_on_phone()
  scroll_to(tab, dial, 10.0)
  expect swipe(tab, dial, dial_pixel(tab, vec2(-1, 0)), down: -69.0) == 0.0
  expect sliders_of(tab) == "+30° 0° +120°"
  expect swipe(tab, dial, (140.0, 60.0), right: 80.0) == 0.0
  expect sliders_of(tab) == "+30° +45° +120°"
}

test "the sun is a knob wherever it's been slid to, and just beside it, but no farther off" {
  set_time_limit(3m)
  tab = set_up_on_phone()
  tab.type("Slide the sunset", "-45")
  scroll_to(tab, dial, 10.0)
  (x, y) = dial_pixel(tab, vec2(-0.707, 0.707))
  expect swipe(tab, dial, (x + 15.0, y - 15.0), down: -70.0) == 0.0
  expect sliders_of(tab) == "0° 0° +120°"

  expect swipe(tab, dial, dial_pixel(tab, vec2(-0.95, 0.3)), down: -70.0) < -30.0
  expect sliders_of(tab) == "0° 0° +120°"
}

test "a wobbly tap and a short drag sideways count, and a short one up or down doesn't" {
  set_time_limit(3m)
  (tab, slider) = (set_up_on_phone(), "Slide the sunset")
  scroll_to(tab, dial, 10.0)
  _ = swipe(tab, dial, (220.0, 140.0), down: 6.0)
  _ = swipe(tab, dial, (30.0, 90.0))
  expect sliders_of(tab) == "0° 0° +120°"
  _ = swipe(tab, dial, (140.0, 60.0), right: 10.0)
  expect sliders_of(tab) == "0° +7° +120°"

  scroll_to(tab, slider, 30.0)
  _ = swipe(tab, slider, (280.0, 12.0), down: 12.0)
  expect sliders_of(tab) == "0° +7° +120°"
  _ = swipe(tab, slider, (280.0, 12.0), down: 5.0)
  expect sliders_of(tab) == "+58° +7° +120°"
  _ = swipe(tab, slider, (65.0, 12.0), right: 10.0)
  expect sliders_of(tab) == "−58° +7° +120°"
}

test "after a scroll from a slider or the dial, the keys, the mouse and a tap still work it" {
  set_time_limit(3m)
  (tab, slider) = (set_up_on_phone(), "Slide the sunset")
  scroll_to(tab, slider, 30.0)
  _ = swipe(tab, slider, (280.0, 12.0), down: 60.0)
  tab.press_in(slider, "right")
  expect sliders_of(tab) == "+1° 0° +120°"

  // This tap is on the thumb, so it has no value of its own to replace the swipe's.
  tab.press_in(slider, "left")
  tab.tap(slider)
  expect sliders_of(tab) == "0° 0° +120°"

  scroll_to(tab, dial, 10.0)
  _ = swipe(tab, dial, (220.0, 140.0), down: 60.0)
  tab.point_at(dial, 220.0, 140.0)
  tab.pointer_down()
  tab.point_at(dial, 220.0, 220.0)
  tab.pointer_up()
  expect sliders_of(tab) == "0° +45° +120°"
}

// ## Any swipe

// All that the page says, and what's in each of its fields.
fn snapshot_of(tab: BrowserTab) -> (Text, List<Text>, List<Bool>) {
  (
    tab.texts(css(".panel, .record")).join(" "),
    ["Slide the sunset", "Rotate the stars", "Turn the magnet"].map(slider => tab.value(slider)),
    ["Weather", "One dusk only"].map(switch => tab.is_checked(switch)),
  )
}

// The controls that hold a setting, whichever the column comes to have.
fn controls_of(tab: BrowserTab) -> List<BoundingBox> {
  tab.bounding_boxes(css(".panels :is(canvas, input, select)"))
}

// Scrolls a control as near to the column's middle as it goes, and returns a point of it, in the
// window. `part` is from 0.0 to 1.0, across the control and down it.
fn bring_up(tab: BrowserTab, control: Int, part: (F64, F64)) -> (F64, F64) {
  column = tab.bounding_box(css(".panels"))
  box = controls_of(tab)[control]
  tab.scroll_by(css(".panels"), 0.0, box.y + box.height * part.1 - column.y - column.height / 2.0)
  wait(1s)
  (box.x + box.width * part.0, controls_of(tab)[control].y + box.height * part.1)
}

// A real finger creeps before it gets going, and seldom goes straight.
fn expect_only_scrolling(tab: BrowserTab, from: (F64, F64), slant: F64, down: F64) {
  (before, top) = (snapshot_of(tab), tab.bounding_box(css("h1")).y)
  tab.finger_down(page, from.0, from.1)
  for pixels in [4.0, 12.0, 80.0] {
    expect snapshot_of(tab) == before
    tab.finger_move(page, from.0 + pixels * slant, from.1 + pixels * down)
  }

  tab.finger_up()
  wait(1s)
  expect snapshot_of(tab) == before and (tab.bounding_box(css("h1")).y - top) * down > 30.0
}

test "a swipe up or down from any control scrolls, and changes nothing even for a moment" {
  set_time_limit(10m)
  tab = set_up_on_phone()
  for control, _ in controls_of(tab) {
    // These include the sunset's thumb, and the dial's western horizon away from the sun.
    for (part, slant) in [((0.15, 0.22), 0.6), ((0.5, 0.5), 0.0), ((0.85, 0.78), -0.3)] {
      for down in [-1.0, 1.0] {
        expect_only_scrolling(tab, bring_up(tab, control, part), slant, down)
      }
    }
  }
}

test "a second finger that lands on a control while the column scrolls changes nothing" {
  set_time_limit(3m)
  (target, x, y) =
    each(("Rotate the stars", 280.0, 12.0), (dial, 20.0, 140.0), (dial, 200.0, 200.0))
  tab = set_up_on_phone()
  scroll_to(tab, target, 100.0)
  before = snapshot_of(tab)
  tab.finger_down(page, 10.0, 700.0)
  tab.finger_move(page, 10.0, 650.0)
  tab.finger_down(target, x, y, finger: 2)
  tab.finger_move(target, x + 40.0, y - 10.0, finger: 2)
  expect snapshot_of(tab) == before
  for finger in [2, 1] { tab.finger_up(finger: finger) }
  expect snapshot_of(tab) == before
}
