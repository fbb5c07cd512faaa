import shading { Vec2 }
import test_tabs { BrowserTab, becomes_true, css, open_blank_tab, role, wait }
import ./draw/dial
import ./page/state
import ./world/migration { Migration }
import ./world/traveler { Traveler }

// A tab with no GPU still runs the world and shows its text, and is far quicker.
pub fn open_panels() -> BrowserTab {
  tab = open_blank_tab()
  tab.set_frame_rate(10)
  tab.visit("/")
  wait(100ms)
  tab
}

// The same world as the page's, some ticks after it opens, which lets a test know where to look.
pub fn world_after(ticks: Int) -> Migration {
  var world = state.opening_world()
  for _ in 0..ticks { world.step(state.opening_tricks) }
  world
}

pub fn followed_in(tab: BrowserTab, world: Migration) -> Traveler {
  title = tab.texts(css(".bird h2")).join("")
  world.travelers.first_where(one => title.starts_with("Bird {one.id + 1} "))
    else panic("the page follows a bird")
}

fn point_at(tab: BrowserTab, at: Vec2) {
  map = tab.bounding_box(css("#map"))
  tab.point_at(css("#map"), F64(at.x) / 1500.0 * map.width, F64(at.y) / 1500.0 * map.height)
}

// Drags between two places on the map, in miles.
pub fn drag(tab: BrowserTab, from: Vec2, to: Vec2) {
  point_at(tab, from)
  tab.pointer_down()
  point_at(tab, to)
  tab.pointer_up()
}

// The pixel of the dial that shows a place in its sky, where the horizon has a radius of 1.0.
pub fn dial_pixel(tab: BrowserTab, at: Vec2) -> (F64, F64) {
  half = tab.bounding_box(css("#dial")).width / 2.0
  (half + F64(at.x / dial.radius) * half, half + F64(at.y / dial.radius) * half)
}

pub fn is_paused(tab: BrowserTab) -> Bool {
  tab.attribute(role(:button, "Pause"), "aria-pressed") == "true"
}

pub fn clock_of(tab: BrowserTab) -> Text { tab.texts(css(".clock h2")).join("") }

pub fn caption_of(tab: BrowserTab) -> Text { tab.texts(css(".caption p")).join("") }

pub fn wait_for_pause(tab: BrowserTab) { expect becomes_true(5s, () => is_paused(tab)) }

// A newly opened page with the weather off, where an experiment is waiting to be set up.
pub fn set_up() -> BrowserTab {
  tab = open_panels()
  tab.click("Weather")
  tab.click("New experiment")
  wait_for_pause(tab)
  tab
}

pub fn play_for(tab: BrowserTab, time: Duration) {
  tab.click("Play")
  wait(time)
  tab.click("Pause")
}

// As `set_up`, on a phone with a touch screen.
pub fn set_up_on_phone() -> BrowserTab {
  tab = open_blank_tab()
  tab.add_touch_screen()
  tab.resize(390, 844)
  tab.set_frame_rate(10)
  tab.visit("/")
  for control in ["Weather", "New experiment"] { tab.tap(control) }
  wait_for_pause(tab)
  tab
}

// Scrolls a phone's column, until something in it is this far below its top if it can be.
pub fn scroll_to(tab: BrowserTab, target: Str, below_top: F64) {
  column = tab.bounding_box(css(".panels"))
  tab.scroll_by(css(".panels"), 0.0, tab.bounding_box(target).y - column.y - below_top)
  wait(1s)
}

pub fn tab_to(tab: BrowserTab, target: Str) {
  for _ in 0..40 {
    if tab.is_focused(target) { return }
    tab.press("tab")
  }

  panic("Tab doesn't reach {target}")
}
