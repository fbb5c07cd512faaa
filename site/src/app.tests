import test_tabs { BrowserTab, TestColor, css, open_blank_tab, open_tab, wait }

with test_tabs

fn open_world() -> BrowserTab {
  tab = open_blank_tab()
  tab.add_gpu()
  tab.resize(1000, 640)
  tab.visit("/")
  wait(50ms)
  tab
}

// The color at a place on the map, in miles.
fn map_color(tab: BrowserTab, x: F64, y: F64) -> TestColor {
  map = tab.bounding_box(css("#map"))
  tab.color_at(css("canvas"), map.x + x / 1500.0 * map.width, map.y + y / 1500.0 * map.height)
}

test "the desert, the forest and the sea are where the map has them" {
  tab = open_world()
  (desert, forest, gulf) =
    (map_color(tab, 680.0, 840.0), map_color(tab, 750.0, 1330.0), map_color(tab, 1040.0, 850.0))
  expect desert.r > forest.r + 10 and forest.g > forest.r + 10
  expect gulf.b > gulf.g > gulf.r and gulf.r < desert.r - 20
}

test "a browser with no GPU is told so" {
  tab = open_tab("/")
  expect tab.is_visible("This page needs WebGPU.")
}
