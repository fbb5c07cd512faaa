// Where the captions lie.
import shading { vec2 }
import test_tabs { BoundingBox, BrowserTab, css, role, wait }
import ./helpers { caption_of, open_panels, wait_for_pause }
import ./page/lessons { Lesson }
import ./world/continent

with test_tabs

// The map's side is in pixels, with a record open and with none.
table Display | width: Int | height: Int | side_with_record: F64 | side: F64 {
  small       | 1280       | 720         | 436.0                 | 656.0
  large       | 1440       | 900         | 616.0                 | 816.0
}

fn covers_land(box: BoundingBox, map: BoundingBox) -> Bool {
  for down in 0..=box.height.to_int_clamped() {
    for across in 0..=box.width.to_int_clamped() {
      pixel = vec2(F32(box.x - map.x) + F32(across), F32(box.y - map.y) + F32(down))
      if continent.is_land(pixel * continent.size / F32(map.width)) { return true }
    }
  }

  false
}

fn expect_clear_view(tab: BrowserTab, has_record: Bool) {
  for display in Display.all {
    tab.resize(display.width, display.height)
    map = tab.bounding_box(css("#map"))
    expect map.width == if has_record { display.side_with_record } else { display.side }
    expect not tab.overflows_horizontally(css(".caption"))

    others = tab.bounding_boxes(css(".panel, .tools, .record"))
    for box in tab.bounding_boxes(css(".caption, .caption button")) {
      expect box.y >= 0.0 and box.y + box.height <= F64(display.height)
      expect not covers_land(box, map) and others.all(other => not other.overlaps(box))
    }
  }
}

test "no lesson's caption lies over land or a control, or takes room from the map" {
  set_time_limit(10m)
  (lesson, captions) =
    each((Lesson.magnet, 9), (Lesson.sunset, 9), (Lesson.stars, 8), (Lesson.split, 4))
  has_record = each(true, false)
  tab = open_panels()
  tab.set_frame_rate(4)
  tab.click(lesson.title)
  if not has_record { tab.click("Close the record") }

  var seen = Set<Text>()
  while tab.is_visible("End the lesson") {
    if seen.add(caption_of(tab)) {
      expect_clear_view(tab, has_record)

      // Any sooner, one frame of the hurry to morning would skip a whole caption.
      if seen.size == 2 { tab.click(role(:button, "Fast forward")) }
    }

    wait(500ms)
  }

  expect seen.size == captions
}

test "nor does a new experiment's" {
  set_time_limit(3m)
  has_record = each(true, false)
  tab = open_panels()
  tab.click("New experiment")
  if not has_record { tab.click("Close the record") }
  expect caption_of(tab) == "Hurrying on to morning…"
  expect_clear_view(tab, has_record)
  wait_for_pause(tab)
  expect caption_of(tab).starts_with("A new flock is at Tern Head.")
  expect_clear_view(tab, has_record)
}
