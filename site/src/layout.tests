// Where the map, its names, the tools and the panels lie, in windows of many sizes.
import test_tabs { css }
import ./helpers { open_panels }

with test_tabs

test "a stop's name is written where the stop is" {
  set_time_limit(3m)
  tab = open_panels()
  tab.resize(1400, 900)
  (map, name) = (tab.bounding_box(css("#map")), tab.bounding_box(css(".stop", text: "Heron Marsh")))
  east = (name.x + name.width / 2.0 - map.x) / map.width * 1500.0
  south = (name.y + name.height - map.y) / map.height * 1500.0
  expect (east - 630.0).abs() < 2.0 and 570.0 < south < 600.0
}

test "the map, the tools and the panels fit side by side in any window" {
  set_time_limit(3m)
  (width, height) = each((1440, 900), (900, 600), (390, 800), (360, 640))
  tab = open_panels()
  tab.resize(width, height)
  (map, tools) = (tab.bounding_box(css("#map")), tab.bounding_box(css(".tools")))
  for box in [map, tools] {
    expect box.x >= 0.0 and box.x + box.width <= F64(width) and box.y + box.height <= F64(height)
    expect tab.bounding_boxes(css(".panel section")).all(panel => not panel.overlaps(box))
  }

  expect map.width >= 360.0 and not map.overlaps(tools)
}

test "the Follow button is on the screen of a phone that's on its side" {
  set_time_limit(3m)
  tab = open_panels()
  tab.resize(568, 320)
  button = tab.bounding_box("Follow")
  expect button.x + button.width <= 568.0
}

test "every tool is wholly on the screen and clear of the panels, in windows from 320 pixels up" {
  set_time_limit(5m)
  tab = open_panels()
  tab.click("Pause")
  sides = [320, 360, 440, 559, 560, 640, 780, 1149, 1150]
  for width in sides {
    for height in sides {
      tab.resize(width, height)
      panels = tab.bounding_boxes(css(".panel section"))
      for box in tab.bounding_boxes(css(".tools button")) {
        expect box.x >= 0.0 and box.x + box.width <= F64(width)
        expect box.y >= 0.0 and box.y + box.height <= F64(height)
        expect panels.all(panel => not panel.overlaps(box))
      }
    }
  }
}
