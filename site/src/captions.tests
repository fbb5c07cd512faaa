// Where the captions lie.
import shading { vec2 }
import test_tabs { BoundingBox, BrowserTab, becomes_true, css, role, wait }
import ./helpers { caption_of, is_within, open_panels, wait_for_pause }
import ./page/lessons { Lesson }
import ./world/continent

with test_tabs

// The map's side is in pixels, with a record open and with none.
table Display | width: Int | height: Int | side_with_record: F64 | side: F64 {
  small       | 1280       | 720         | 436.0                 | 656.0
  large       | 1440       | 900         | 616.0                 | 816.0
}

fn covers_land(box: BoundingBox, map: BoundingBox) -> Bool {
  for down in 0..=box.height.to_int_clamped() {
    for across in 0..=box.width.to_int_clamped() {
      pixel = vec2(F32(box.x - map.x) + F32(across), F32(box.y - map.y) + F32(down))
      if continent.is_land(pixel * continent.size / F32(map.width)) { return true }
    }
  }

  false
}

// Expects the caption to be whole, in view and clear of the land and the controls, in a window of
// this size. Returns where the map is.
fn expect_clear_in(tab: BrowserTab, width: Int, height: Int) -> BoundingBox {
  tab.resize(width, height)
  (map, window) = (tab.bounding_box(css("#map")), tab.bounding_box(css("main")))
  expect not tab.overflows_horizontally(css(".caption"))
  expect is_within(tab.bounding_box(css(".caption p")), tab.bounding_box(css(".caption")))

  // A narrow window has one column, which clips whatever is scrolled out of it.
  controls = if width < 1150 { ".panels, .tools" } else { ".panel, .tools, .record" }
  others = tab.bounding_boxes(css(controls))
  for box in tab.bounding_boxes(css(".caption, .caption button")) {
    expect is_within(box, window)
    expect not covers_land(box, map) and others.all(other => not other.overlaps(box))
  }

  map
}

fn expect_clear_view(tab: BrowserTab, has_record: Bool) {
  for display in Display.all {
    map = expect_clear_in(tab, display.width, display.height)
    expect map.width == if has_record { display.side_with_record } else { display.side }
  }
}

// Plays a lesson through, looks at each of its captions, and returns how many there were.
fn for_each_caption(lesson: Lesson, has_record: Bool, look: fn(BrowserTab)) -> Int {
  tab = open_panels()
  tab.set_frame_rate(4)
  tab.click(lesson.title)
  if not has_record { tab.click("Close the record") }

  var seen = Set<Text>()
  while tab.is_visible("End the lesson") {
    if seen.add(caption_of(tab)) {
      look(tab)

      // Any sooner, one frame of the hurry to morning would skip a whole caption.
      if seen.size == 2 { tab.click(role(:button, "Fast forward")) }
    }

    wait(500ms)
  }

  seen.size
}

test "no lesson's caption lies over land or a control, or takes room from the map" {
  set_time_limit(10m)
  (lesson, captions) =
    each((Lesson.magnet, 9), (Lesson.sunset, 9), (Lesson.stars, 8), (Lesson.split, 4))
  has_record = each(true, false)
  expect for_each_caption(lesson, has_record, tab => expect_clear_view(tab, has_record)) == captions
}

test "nor does a new experiment's" {
  set_time_limit(3m)
  has_record = each(true, false)
  tab = open_panels()
  tab.click("New experiment")
  if not has_record { tab.click("Close the record") }
  expect caption_of(tab) == "Hurrying on to morning…"
  expect_clear_view(tab, has_record)
  wait_for_pause(tab)
  expect caption_of(tab).starts_with("A new flock is at Tern Head.")
  expect_clear_view(tab, has_record)
}

const windows: List<(Int, Int)> = [
  (1150, 600), (1150, 766), (1280, 560), (1280, 800), (1600, 1000), (1680, 1050), (1024, 768),
  (390, 844), (844, 390), (320, 568),
]

test "a false sunset's captions are clear on desktops and phones, and the map stays as it is" {
  set_time_limit(10m)
  var maps = List<List<BoundingBox>>()
  _ = for_each_caption(Lesson.sunset, each(true, false), tab => {
    maps.push(windows.map(((width, height)) => expect_clear_in(tab, width, height)))
  })

  expect maps.size == 9 and maps.all(later => later == maps[0])
}

// These have common screens' sides, and both sides of each width at which the layout changes.
const widths = [320, 360, 559, 560, 568, 768, 932, 1149, 1150, 1279, 1280, 1366, 1536, 1920, 2560]
const heights = [320, 430, 568, 650, 721, 760, 830, 890, 945, 1024, 1150, 1440]

// Where the map is in each window from a small phone's up, held either way.
fn expect_clear_anywhere(tab: BrowserTab) -> List<BoundingBox> {
  var maps = List<BoundingBox>()
  for width in widths {
    for height in heights {
      if max(width, height) < 568 { continue }
      maps.push(expect_clear_in(tab, width, height))

      // Whatever room it has given up, the column still shows a few controls.
      expect tab.bounding_box(css(if width < 1150 { ".panels" } else { ".left" })).height >= 100.0
    }
  }

  maps
}

test "in any window, the shortest caption and the longest are clear, and leave the same map" {
  set_time_limit(15m)
  has_record = each(true, false)
  tab = open_panels()
  tab.set_frame_rate(4)
  tab.click("New experiment")
  if not has_record { tab.click("Close the record") }
  expect caption_of(tab) == "Hurrying on to morning…"
  maps = expect_clear_anywhere(tab)

  tab.click(Lesson.sunset.title)
  if not has_record { tab.click("Close the record") }
  expect becomes_true(60s, () => caption_of(tab).starts_with("The fans that were fooled"))
  expect expect_clear_anywhere(tab) == maps
}
