// What the GPU draws. The other tests in this folder read the page's text and work its controls.
import shading { Vec2, direction, rgba, vec2 }
import test_tabs { BrowserTab, TestColor, css, open_blank_tab, wait }
import ./draw/chart
import ./draw/dome
import ./draw/light { Light, heading }
import ./helpers { calm_world_at, clock_of, dial_pixel, drag, followed_in, use_tool, world_after }
import ./page/opening { opening_tricks }
import ./rules/angle
import ./world/continent
import ./world/migration { Migration }
import ./world/report { Report }
import ./world/stops
import ./world/traveler { Fate }
import ./world/tricks { Tricks }
import ./world/weather { Kind, Weather }

with test_tabs

// A frame takes over a second on a test's GPU, so there's just one for each tick.
fn open_world(height: Int = 560) -> BrowserTab {
  tab = open_blank_tab()
  tab.add_gpu()
  tab.resize(1200, height)
  tab.set_frame_rate(10)
  tab.visit("/")
  wait(200ms)
  tab
}

// Lets time pass without drawing, which is slow in a test, and then draws a frame.
fn skip(tab: BrowserTab, time: Duration) {
  tab.set_gpu_drawing(false)
  wait(time)
  tab.set_gpu_drawing(true)
  wait(100ms)
}

// The color at a place on the map, in miles.
fn map_color(tab: BrowserTab, x: F64, y: F64) -> TestColor {
  map = tab.bounding_box(css("#map"))
  tab.color_at(css("#screen"), map.x + x / 1500.0 * map.width, map.y + y / 1500.0 * map.height)
}

test "by day the land and the sea are in their places, a flock rests, and arrivals glow gold" {
  set_time_limit(12m)
  tab = open_world()
  skip(tab, 5500ms)  // It's now day.
  (desert, forest, gulf) =
    (map_color(tab, 680.0, 840.0), map_color(tab, 750.0, 1330.0), map_color(tab, 1040.0, 850.0))
  expect desert.r > forest.r + 10 and forest.g > forest.r + 10
  expect gulf.b > gulf.g > gulf.r and gulf.r < desert.r - 20

  world = world_after(56)
  fledgling = world.travelers.last() else panic("a flock fledged this morning")
  expect color_of(tab, fledgling.at()).g > 190

  // This one arrived long enough ago that only its ember is left, and not its ripple.
  arrival = world.endings.last_where(ending => ending.tick < world.tick - 35)
    else panic("some birds have arrived")
  ember = color_of(tab, arrival.at)
  expect arrival.fate == :arrived and ember.r > 150 and ember.r > ember.b + 20
}

fn color_of(tab: BrowserTab, at: Vec2) -> TestColor { map_color(tab, F64(at.x), F64(at.y)) }

fn brightness(color: TestColor) -> Int { color.r + color.g + color.b }

test "birds are bright where they are, and leave a blue-green trail back to their roost" {
  set_time_limit(12m)
  tab = open_world()
  world = world_after(1)
  for one in world.travelers.filter(one => one.id % 40 == 0) {
    expect brightness(color_of(tab, one.was_at)) > 250
  }

  nest = stops.nesting_grounds[2].at
  (behind, beside) = (color_of(tab, nest + vec2(0, 40)), color_of(tab, nest + vec2(90, 40)))
  expect behind.b > 150 and behind.b > behind.r + 40 and brightness(beside) < 150
}

test "misled birds leave red trails, and the followed one has a ring and a white trail" {
  set_time_limit(12m)
  tab = open_world(height: 760)
  world = world_after(1)
  strokes = world.trails.sheets.flat_map(sheet => sheet.strokes)
  misled = strokes.filter(stroke => stroke.steering.error > 40 and stroke.to.y < 350)
  expect List.filled_by(10, k => color_of(tab, misled[k * misled.size / 10].to)).count(is_red) >= 7

  followed = followed_in(tab, world)
  path = strokes.filter(stroke => stroke.bird == u32.wrap(followed.id))
  expect color_of(tab, path[20].to).r > 130
  expect color_of(tab, followed.was_at + vec2(16, 0)).g > 130
  expect color_of(tab, followed.was_at + vec2(30, 0)).g < 80
}

// The false sunset takes the real fan well away to the west.
test "twins are gray rings at the ends of dashed trails, which go when their experiment is ended" {
  set_time_limit(12m)
  tab = open_world(height: 900)
  tab.click("Weather")
  tab.press("e")
  wait(100ms)  // The record moves the map, whose land has to be drawn again.
  tab.set_gpu_drawing(false)
  wait(1s)
  tab.type("Slide the sunset", "90")
  tab.press("p")
  wait(16s)
  tab.press("p")
  skip(tab, 0s)
  (desert, gulf) = (map_color(tab, 680.0, 840.0), map_color(tab, 1040.0, 850.0))
  expect desert.r > gulf.r + 5

  honest = calm_world_at(1561, begun_after: 2)
  leader = honest.members_of(7).max_by(one => one.at().y) else panic("there are twins")
  outermost = honest.members_of(7).max_by(one => one.at().x) else panic("there are twins")
  path = honest.trails.sheets
    .flat_map(sheet => sheet.strokes)
    .filter(stroke => stroke.bird == u32.wrap(outermost.id) and stroke.to.y > 240)
    .flat_map(stroke => [stroke.from, stroke.from.mix(stroke.to, 0.5)])
  places = [leader.was_at + vec2(0, 6), leader.was_at + vec2(0, 150)] + path
  haunted = places.map(at => color_of(tab, at))

  tab.set_gpu_drawing(false)
  tab.click("End experiment")
  skip(tab, 0s)
  changes = List.filled_by(places.size, k => difference(haunted[k], color_of(tab, places[k])))
  expect changes[0] > 100 and is_gray(haunted[0]) and changes[1] == 0

  along = changes[2..].sorted()
  expect along.size > 15 and along[along.size * 3 / 4] > 2 * along[along.size / 4]
  expect along[along.size * 3 / 4] > 60
}

test "the sunset glows on the sea from the side that it's slid to" {
  set_time_limit(12m)
  tab = open_world()
  (north, south) = (vec2(0, 60), vec2(60, 1440))
  tab.type("Slide the sunset", "45")
  skip(tab, 10s)
  expect tint(tab, north).r > tint(tab, south).r + 30

  tab.type("Slide the sunset", "-45")
  skip(tab, 0s)
  expect tint(tab, south).r > tint(tab, north).r + 30
}

test "a dashed gold line crosses the map just where the winter grounds begin" {
  set_time_limit(12m)
  tab = open_world(height: 760)
  for west in [400, 880, 1168] {
    dashes = List.filled_by(5, k => vec2(F32(west + k * 16 + 8), continent.winter_line))
    reds = [vec2(0, 0), vec2(8, 0), vec2(0, -8), vec2(0, 8)].map(
      offset => dashes.sum(dash => color_of(tab, dash + offset).r) / 5
    )
    expect reds[1..].all(elsewhere => reds[0] > elsewhere + 25)
  }
}

// Where the brightest star is mirrored off the southeast coast, when the stars aren't turned.
fn mirrored_star() -> Vec2 {
  (night, deep_sea) = (Light.at(160, opening_tricks), rgba(-500, 0, 0, 0))
  List
      .filled_by(150 * 150, k => vec2(F32(1280 + k % 150), F32(1345 + k / 150)))
      .max_by(at => chart.color_at(at, deep_sea, night, 2.6).b)
    else panic("there are places to look")
}

// How much brighter a place is than any of the four that lie 10 miles from it.
fn sparkle(tab: BrowserTab, at: Vec2) -> Int {
  around = [vec2(10, 0), vec2(-10, 0), vec2(0, 10), vec2(0, -10)]
  brightness(color_of(tab, at))
    - (around.map(offset => brightness(color_of(tab, at + offset))).max() else 0)
}

test "the sea mirrors the stars by night, and they wheel clockwise when they're turned" {
  set_time_limit(12m)
  tab = open_world(height: 760)
  (star, middle) = (mirrored_star(), vec2(750, 750))
  turned = middle + (star - middle).perpendicular()
  expect sparkle(tab, star) > 60 and sparkle(tab, turned) < 15

  tab.type("Rotate the stars", "90")
  skip(tab, 0s)
  expect sparkle(tab, turned) > 60 and sparkle(tab, star) < 15

  skip(tab, 5s)  // It's now day.
  expect sparkle(tab, turned) < 15
}

// Of the recent endings with this fate, the one that has the least light around it.
fn loneliest(world: Migration, fate: Fate) -> Vec2 {
  lights = world.trails.sheets.flat_map(sheet => sheet.strokes).map(stroke => stroke.to)
    + world.travelers.flat_map(one => List.filled(100, one.at()))
  world.endings
      .filter(ending => ending.fate == fate and ending.tick > world.tick - 220)
      .map(ending => ending.at)
      .min_by(at => lights.count(light => (light - at).length() < 14))
    else panic("some journeys have ended that way")
}

fn is_gray(color: TestColor) -> Bool {
  max(color.r, max(color.g, color.b)) - min(color.r, min(color.g, color.b)) < 40
}

// A sunset that's kept in the south drives the flocks to the east coast, where both things happen.
test "a red ember marks where a bird was lost, and a gray one where a bird gave up" {
  set_time_limit(12m)
  tab = open_world(height: 760)
  tab.set_gpu_drawing(false)
  tab.type("Slide the sunset", "-90")
  tab.click("Fast forward")
  tab.set_frame_rate(4)
  wait(47s)  // The first flock has just run out of days.
  tab.click("Pause")
  tab.set_gpu_drawing(true)
  wait(250ms)

  var world = world_after(1)
  for _ in 0..47 * 40 { world.step(Tricks { ..opening_tricks, sunset: -90 }) }
  expect tab.texts(css(".tally dd"))[2..] == ["{world.tally.stayed}", "{world.tally.drowned}"]

  (lost, gave_up) = (loneliest(world, :drowned), loneliest(world, :stayed))
  expect is_red(color_of(tab, lost)) and sparkle(tab, lost) > 60
  expect is_gray(color_of(tab, gave_up)) and sparkle(tab, gave_up) > 60
}

// The median red on a circle, which a trail that crosses it doesn't change.
fn red_around(tab: BrowserTab, middle: Vec2, radius: F32) -> Int {
  List.filled_by(16, k => color_of(tab, middle + direction(F32(k) * 0.393) * radius).r).sorted()[8]
}

test "a ripple spreads from the place where a bird has just arrived" {
  set_time_limit(12m)
  tab = open_world(height: 760)
  skip(tab, 1600ms)
  world = world_after(18)
  arrival = world.endings.first_where(ending => ending.tick == world.tick - 8)
    else panic("one bird has come down ahead of its flock")
  expect red_around(tab, arrival.at, 9.5) > red_around(tab, arrival.at, 16.5) + 20

  skip(tab, 500ms)
  expect red_around(tab, arrival.at, 16.5) > red_around(tab, arrival.at, 9.5) + 20
}

test "the world outlives the GPU, and is drawn again when that comes back" {
  set_time_limit(12m)
  tab = open_world()
  tab.set_gpu_drawing(false)
  tab.lose_gpu(missing_for: 1s)
  skip(tab, 5s)
  expect clock_of(tab) == "Day 8, daylight"
  trail = color_of(tab, stops.nesting_grounds[2].at + vec2(0, 40))
  expect trail.b > 130 and trail.b > trail.r + 40
}

// The mean color of a short line from north to south.
fn tint(tab: BrowserTab, at: Vec2) -> TestColor {
  colors = List.filled_by(12, k => color_of(tab, at + vec2(0, F32(k) * 7 - 40)))
  TestColor {
    r: colors.sum(c => c.r) / 12,
    g: colors.sum(c => c.g) / 12,
    b: colors.sum(c => c.b) / 12,
  }
}

test "painted on the open sea, haze is golden, cloud is pale blue and an aurora is green" {
  set_time_limit(12m)
  tab = open_world()
  tab.set_gpu_drawing(false)
  places = [vec2(100, 1420), vec2(1420, 1420), vec2(1430, 80)]
  for k, tool in ["Haze", "Cloud", "Aurora"] {
    expect brightness(tint(tab, places[k])) < 80
    use_tool(tab, tool, at: places[k])
  }

  skip(tab, 0s)
  (haze, cloud, aurora) = (tint(tab, places[0]), tint(tab, places[1]), tint(tab, places[2]))
  expect haze.r > 35 and haze.r > haze.b
  expect cloud.b > 70 and cloud.b > cloud.g > cloud.r
  expect aurora.g > 40 and aurora.g > aurora.r + 15
}

fn difference(a: TestColor, b: TestColor) -> Int {
  (a.r - b.r).abs() + (a.g - b.g).abs() + (a.b - b.b).abs()
}

test "each kind of weather is drawn out to the edge that the birds go by, and fades just past it" {
  set_time_limit(12m)
  tab = open_world()
  tab.set_gpu_drawing(false)
  tab.click("Pause")
  tab.click("Weather")
  skip(tab, 0s)

  middles = [vec2(180, 1320), vec2(1200, 1250), vec2(750, 900)]
  offsets = List.filled_by(17 * 17, k => vec2(F32(k % 17 - 8), F32(k / 17 - 8)) * 21)
  clear = middles.map(middle => offsets.map(offset => color_of(tab, middle + offset)))
  tab.set_gpu_drawing(false)
  var weather = Weather(false)
  for k, tool in ["Haze", "Cloud", "Aurora"] {
    use_tool(tab, tool, at: middles[k])
    weather.paint(Kind.all[k], middles[k])
  }

  skip(tab, 0s)
  for k, kind in Kind.all {
    var inside = List<Int>(), outside = List<Int>()
    for n, offset in offsets {
      at = middles[k] + offset
      (depth, change) = (weather.depth(kind, at), difference(color_of(tab, at), clear[k][n]))
      if 5 < depth < 25 { inside.push(change) }
      if -40 < depth < -20 { outside.push(change) }
      if depth < -45 { expect change <= 1 }
    }

    // Wisps and billows reach past the edge here and there.
    expect inside.size > 15 and inside.all(change => change > 3)
    expect outside.count(change => change <= 1) * 3 > outside.size * 2
  }
}

fn is_red(color: TestColor) -> Bool { color.r > 120 and color.r > color.g + 50 }

test "the magnet and its field lines can be dragged, turned and removed" {
  set_time_limit(12m)
  tab = open_world()
  tab.set_gpu_drawing(false)
  (sea, red_end) = (vec2(1430, 1420), vec2(22, 0))
  tab.type("Turn the magnet", "90")
  drag(tab, vec2(630, 600), sea)
  skip(tab, 0s)
  expect is_red(color_of(tab, sea + red_end)) and not is_red(color_of(tab, sea - red_end))
  expect tint(tab, sea + vec2(0, -55)).g > tint(tab, sea + vec2(-150, 0)).g + 15

  tab.type("Turn the magnet", "-90")
  skip(tab, 0s)
  expect is_red(color_of(tab, sea - red_end)) and not is_red(color_of(tab, sea + red_end))

  tab.click("Remove tricks")
  skip(tab, 0s)
  expect color_of(tab, sea - red_end).r < 20
}

fn dial_color(tab: BrowserTab, at: Vec2) -> TestColor {
  (x, y) = dial_pixel(tab, at)
  tab.color_at(css("#dial"), x, y)
}

fn is_green(color: TestColor) -> Bool { color.g > 150 and color.g > color.r + 80 }
fn is_violet(color: TestColor) -> Bool { color.b > 180 and color.b > color.g + 50 }
fn is_amber(color: TestColor) -> Bool { color.r > 180 and color.r > color.b + 60 }

test "the dial shows the sun, the pole star and a needle for each cue that the bird senses" {
  set_time_limit(12m)
  tab = open_world(height: 760)
  tab.set_gpu_drawing(false)
  tab.click("Pause")
  world = world_after(1)
  followed = followed_in(tab, world)
  report = Report.on(followed, world, opening_tricks)
  stars = heading(angle.to_radians(report.needle(:stars) else panic("the night is clear")))
  field = heading(angle.to_radians(report.needle(:field) else panic("there's no aurora")))
  expect is_violet(dial_color(tab, stars * 0.44)) and is_green(dial_color(tab, field * 0.38))
  expect is_amber(dial_color(tab, vec2(-1, 0)))
    and brightness(dial_color(tab, dome.pole_star)) > 600
  expect brightness(dial_color(tab, Vec2.zero())) > 600

  tab.type("Slide the sunset", "90")
  tab.type("Rotate the stars", "90")
  use_tool(tab, "Aurora", at: followed.at())
  skip(tab, 0s)
  expect is_violet(dial_color(tab, stars.perpendicular() * 0.44))
  expect not is_green(dial_color(tab, field * 0.38))
  expect is_amber(dial_color(tab, vec2(0, -1))) and not is_amber(dial_color(tab, vec2(-1, 0)))
  expect brightness(dial_color(tab, dome.pole_star.perpendicular())) > 600

  use_tool(tab, "Cloud", at: followed.at())
  skip(tab, 0s)
  expect not is_violet(dial_color(tab, stars.perpendicular() * 0.44))
  expect brightness(dial_color(tab, dome.pole_star.perpendicular())) < 500
}
