// What the tests of the whole page share.
import shading { Vec2, vec2 }
import test_tabs { BoundingBox, BrowserTab, becomes_true, css, open_blank_tab, role, wait }
import ./draw/dial
import ./page/opening { opening_tricks, opening_world }
import ./world/migration { Migration }
import ./world/traveler { Traveler }
import ./world/tricks { Tricks }

// The nest of day 8's flock, which is the first to hatch after the page opens.
pub const tern_head = vec2(900, 170)

// ## Opening the page

// A tab with no GPU still runs the world and shows its text, and is far quicker.
pub fn open_panels() -> BrowserTab {
  tab = open_blank_tab()
  tab.set_frame_rate(10)
  tab.visit("/")
  wait(100ms)
  tab
}

// A newly opened page with the weather off, where an experiment is waiting to be set up.
pub fn set_up() -> BrowserTab {
  tab = open_panels()
  tab.click("Weather")
  tab.click("New experiment")
  wait_for_pause(tab)
  tab
}

// As `set_up`, on a phone with a touch screen.
pub fn set_up_on_phone() -> BrowserTab {
  tab = open_blank_tab()
  tab.add_touch_screen()
  tab.resize(390, 844)
  tab.set_frame_rate(10)
  tab.visit("/")
  for control in ["Weather", "New experiment"] { tab.tap(control) }
  wait_for_pause(tab)
  tab
}

// ## The page's world, worked out apart from the page, so that a test knows where to look

// The world some ticks after the page opens.
pub fn world_after(ticks: Int) -> Migration {
  var world = opening_world()
  for _ in 0..ticks { world.step(opening_tricks) }
  world
}

// The world at a tick, if the weather was turned off and an experiment begun `begun_after` ticks
// after the page opened. `one_dusk` is played from the pause until that day's nightfall.
pub fn calm_world_at(tick: Int, begun_after: Int = 1, one_dusk: Tricks = Tricks {}) -> Migration {
  var world = world_after(begun_after)
  world.weather.set_changeable(false)
  while world.tick < tick {
    world.step(if 1401 <= world.tick < 1480 { one_dusk } else { Tricks {} })
  }

  world
}

pub fn followed_in(tab: BrowserTab, world: Migration) -> Traveler {
  title = bird_of(tab)
  world.travelers.first_where(one => title.starts_with("Bird {one.id + 1} "))
    else panic("the page follows a bird")
}

// ## Reading the page

// The text of the one element that the selector finds.
pub fn text_of(tab: BrowserTab, selector: Str) -> Text {
  [text] = tab.texts(css(selector)) else panic("the page doesn't have just one {selector}")
  text
}

pub fn clock_of(tab: BrowserTab) -> Text { text_of(tab, ".clock h2") }

pub fn caption_of(tab: BrowserTab) -> Text { text_of(tab, ".caption p") }

pub fn bird_of(tab: BrowserTab) -> Text { text_of(tab, ".bird h2") }

pub fn story_of(tab: BrowserTab) -> Text { text_of(tab, ".story") }

pub fn fat_of(tab: BrowserTab) -> List<Text> { tab.texts(css(".fat span")) }

// The figures over the sliders for the sunset, the stars and the magnet.
pub fn sliders_of(tab: BrowserTab) -> Text { tab.texts(css(".slider .number")).join(" ") }

// The label of the pace's button that's pressed.
pub fn pace_of(tab: BrowserTab) -> Text {
  tab.attribute(css(".clock [aria-pressed=true]"), "aria-label") else panic("it has a label")
}

pub fn is_paused(tab: BrowserTab) -> Bool { pace_of(tab) == "Pause" }

// `birds` and `twins` are how many are flying, their mean and their agreement. `tricks` are those
// at dusk and at midnight.
pub data ShownRow { birds: List<Text>, twins: List<Text>, bend: Text, tricks: List<Text> }

// The open record's rows, from the first night on.
pub fn rows_of(tab: BrowserTab) -> List<ShownRow> {
  cells = tab.texts(css(".nights [data-heading]"))
  List.filled_by(cells.size / 10, k => {
    row = cells[cells.size - 10 * (k + 1)..]
    expect row[0] == "{k + 1}"
    ShownRow { birds: row[1..4], twins: row[4..7], bend: row[7], tricks: row[8..10] }
  })
}

// The box may stick out of the frame by `slack` pixels.
pub fn is_within(box: BoundingBox, frame: BoundingBox, slack: F64 = 0.0) -> Bool {
  box.x >= frame.x - slack
    and box.y >= frame.y - slack
    and box.x + box.width <= frame.x + frame.width + slack
    and box.y + box.height <= frame.y + frame.height + slack
}

// ## Working the page

pub fn wait_for_pause(tab: BrowserTab) { expect becomes_true(5s, () => is_paused(tab)) }

pub fn play_for(tab: BrowserTab, time: Duration) {
  tab.click("Play")
  wait(time)
  tab.click("Pause")
}

fn point_at(tab: BrowserTab, at: Vec2) {
  map = tab.bounding_box(css("#map"))
  tab.point_at(css("#map"), F64(at.x) / 1500.0 * map.width, F64(at.y) / 1500.0 * map.height)
}

// Drags between two places on the map, in miles.
pub fn drag(tab: BrowserTab, from: Vec2, to: Vec2) {
  point_at(tab, from)
  tab.pointer_down()
  point_at(tab, to)
  tab.pointer_up()
}

// Chooses a tool, and clicks a place on the map with it.
pub fn use_tool(tab: BrowserTab, tool: Str, at: Vec2 = tern_head) {
  tab.click(role(:button, tool))
  drag(tab, at, at)
}

// The pixel of the dial that shows a place in its sky, where the horizon has a radius of 1.0.
pub fn dial_pixel(tab: BrowserTab, at: Vec2) -> (F64, F64) {
  half = tab.bounding_box(css("#dial")).width / 2.0
  (half + F64(at.x / dial.radius) * half, half + F64(at.y / dial.radius) * half)
}

// Scrolls a phone's column, until something in it is this far below its top if it can be.
pub fn scroll_to(tab: BrowserTab, target: Str, below_top: F64) {
  column = tab.bounding_box(css(".panels"))
  tab.scroll_by(css(".panels"), 0.0, tab.bounding_box(target).y - column.y - below_top)
  wait(1s)
}

pub fn tab_to(tab: BrowserTab, target: Str) {
  for _ in 0..40 {
    if tab.is_focused(target) { return }
    tab.press("tab")
  }

  panic("Tab doesn't reach {target}")
}
