// Experiments, as the viewer runs and reads them.
import shading { vec2 }
import test_tabs { BrowserTab, css, open_blank_tab, role, wait }
import ./helpers {
  ShownRow, bird_of, calm_world_at, caption_of, clock_of, fat_of, is_paused, is_within, open_panels,
  play_for, rows_of, set_up, story_of, tab_to, tern_head, text_of, use_tool, wait_for_pause,
}
import ./page/lessons { Lesson }
import ./world/tricks { Magnet, Tricks }

with test_tabs

test "a new experiment removes the tricks, hurries to morning, and pauses on the new flock" {
  set_time_limit(3m)
  tab = open_panels()
  tab.set_frame_rate(each(4, 60))
  expect tab.is_disabled("End experiment") and tab.is_checked("One dusk only")
  tab.click("Pause")
  tab.press("e")
  expect tab.is_disabled("Remove tricks") and caption_of(tab) == "Hurrying on to morning…"
  if each(false, true) { tab.click("Fast forward") }

  wait(1s)
  expect is_paused(tab) and clock_of(tab) == "Day 8, daylight"
  expect caption_of(tab).starts_with("A new flock is at Tern Head.")
  expect tab.texts(css(".bird small")) == ["fledged on day 8"]

  // However many ticks the last frame was due, the flock has had just one.
  wait(5s)
  expect fat_of(tab) == ["9 units", "9 gained", "0 miles flown"]

  tab.click("Play")
  wait(3s)
  expect clock_of(tab) == "Day 8, daylight" and caption_of(tab) == ""
}

test "the hurry to morning can be paused, and still ends in a pause of its own" {
  set_time_limit(3m)
  tab = set_up()
  tab.click("New experiment")
  wait(1s)
  tab.press("p")
  wait(10s)
  expect is_paused(tab) and clock_of(tab) == "Day 8, dusk"
  expect caption_of(tab) == "Hurrying on to morning…"

  tab.press("p")
  expect not is_paused(tab)
  wait(3s)
  expect is_paused(tab) and clock_of(tab) == "Day 9, daylight"
  expect caption_of(tab)
    == "A new flock is at Cloudberry Moor. Set your tricks, paint any weather, and press Play."
}

test "One dusk only removes the tricks as the first night falls, and on no other night" {
  set_time_limit(3m)
  is_on = each(true, false)
  tab = set_up()
  if not is_on { tab.click("One dusk only") }
  tab.type("Rotate the stars", "30")
  tab.press("m")
  tab.click("Play")
  wait(7800ms)
  expect clock_of(tab) == "Day 8, dusk" and tab.value("Rotate the stars") == "30"
  wait(100ms)
  expect clock_of(tab) == "Day 8, night" and tab.is_disabled("Remove tricks") == is_on

  if not is_on { tab.click("One dusk only") }
  tab.type("Rotate the stars", "40")
  tab.click("Fast forward")
  wait(6s)
  expect clock_of(tab) == "Day 9, night" and tab.value("Rotate the stars") == "40"
}

test "an experiment that's ended no longer hurries, pauses or removes a trick" {
  set_time_limit(3m)
  tab = open_panels()
  tab.click("New experiment")
  tab.click("End experiment")
  tab.type("Rotate the stars", "30")
  expect tab.is_disabled("End experiment") and caption_of(tab) == ""
  wait(2s)
  expect clock_of(tab) == "Day 7, dawn"
  wait(11s)
  expect clock_of(tab) == "Day 8, night" and tab.value("Rotate the stars") == "30"
}

test "a lesson's experiment has no pause and no switch, though it replaces one that had" {
  set_time_limit(3m)
  tab = open_panels()
  tab.click("New experiment")
  tab.click(Lesson.stars.title)
  wait(2s)
  expect not is_paused(tab) and tab.is_enabled("End experiment")

  tab.click("End the lesson")
  tab.type("Slide the sunset", "30")
  wait(9s)
  expect clock_of(tab) == "Day 8, night" and tab.value("Slide the sunset") == "30"
  expect tab.is_enabled("End experiment")
}

test "a new experiment ends a lesson, and ending a lesson's experiment doesn't" {
  set_time_limit(3m)
  tab = open_panels()
  tab.click(Lesson.sunset.title)
  wait(2s)
  tab.click("End experiment")
  expect tab.is_visible("End the lesson") and tab.value("Slide the sunset") == "45"

  tab.click("New experiment")
  expect not tab.is_visible("End the lesson") and tab.is_checked("Weather")
  wait_for_pause(tab)
  expect clock_of(tab) == "Day 9, daylight" and tab.is_disabled("Remove tricks")
}

// ## The record

fn title_of(tab: BrowserTab) -> Text { text_of(tab, ".record h2") }

fn birds_outcomes(tab: BrowserTab) -> List<Text> { tab.texts(css(".outcomes td:nth-child(2)")) }

fn twins_outcomes(tab: BrowserTab) -> List<Text> { tab.texts(css(".outcomes td:nth-child(3)")) }

fn number(figure: Str) -> F64 {
  figure.replace("−", "-").replace("°", "").replace("%", "").to_float()
    else panic("{figure} isn't a number")
}

fn is_about(figure: Str, wanted: F64, slack: F64 = 3.0) -> Bool {
  (number(figure) - wanted).abs() <= slack
}

fn run_to_row(tab: BrowserTab, night: Int) {
  tab.set_frame_rate(4)
  tab.click(role(:button, "Fast forward"))
  while rows_of(tab).size < night { wait(250ms) }
}

fn run_to_the_end(tab: BrowserTab) {
  tab.set_frame_rate(4)
  tab.click(role(:button, "Fast forward"))
  while tab.is_enabled("End experiment") { wait(2s) }
  expect title_of(tab) == "Day 8 at Tern Head finished"
}

test "a new record has its headings, 80 of each on the way, and no row" {
  set_time_limit(3m)
  tab = set_up()
  expect title_of(tab) == "Day 8 at Tern Head running"
  expect tab.is_visible("The first row comes at midnight.")
  expect tab.texts(css(".nights th")).join(", ")
    == "Night, Birds flying, Birds' mean, Birds' agreement, Twins flying, Twins' mean, Twins' agreement, Bend, Tricks at dusk, Tricks at midnight"
  expect tab.texts(css(".outcomes tr")) == [
    "Outcome Birds Twins",
    "On the way 80 80",
    "Arrived 0 0",
    "Gave up 0 0",
    "Lost at sea 0 0",
    "Miles to arrive – –",
    "Days to arrive – –",
  ]
}

test "with no trick, the birds' figures equal the twins', in weather that comes or is painted" {
  set_time_limit(5m)
  tab = set_up()
  tab.click("Weather")
  run_to_row(tab, 1)
  wait(2500ms)
  expect clock_of(tab) == "Day 9, daylight"
  use_tool(tab, "Cloud", at: vec2(900, 400))
  expect tab.texts(css(".bird small")) == ["fledged on day 8"]
  wait(1s)
  expect tab.has_text(css(".gauge.cue-stars"), "hidden by cloud")

  run_to_the_end(tab)
  rows = rows_of(tab)
  expect rows.size >= 6 and birds_outcomes(tab) == twins_outcomes(tab)
  for row in rows {
    expect row.birds == row.twins and row.tricks == ["none", "none"]
    expect row.bend == if row.birds[0] == "0" { "–" } else { "0°" }
  }
}

test "README.md's first experiment runs as shown, however late on day 7 the page is paused" {
  set_time_limit(3m)
  tab = open_panels()
  wait(each(0s, 3800ms))
  tab.press("p")
  expect clock_of(tab).starts_with("Day 7")
  for control in ["Weather", "New experiment"] { tab.click(control) }
  wait_for_pause(tab)
  expect bird_of(tab) == "Bird 609 fledged on day 8"
  tab.press("m")
  play_for(tab, 32400ms)
  expect clock_of(tab) == "Day 9, night"
  expect rows_of(tab) == [
    ShownRow {
      birds: ["80", "−27°", "98%"],
      twins: ["80", "+3°", "98%"],
      bend: "−30°",
      tricks: ["magnet +120° at Tern Head", "none"],
    },
    ShownRow {
      birds: ["70", "−7°", "97%"],
      twins: ["71", "+1°", "98%"],
      bend: "−9°",
      tricks: ["none", "none"],
    },
  ]

  expect bird_of(tab) == "Bird 609 fledged on day 8"
  expect text_of(tab, ".gauge.cue-field .large") == "correction −31°"
  expect story_of(tab) == "The cues are true, but a false correction to the field pulls it east."
}

test "a dusk on the magnet costs miles and days, kept sunsets cost all, and the twins feel neither" {
  set_time_limit(10m)
  magnet = set_up()
  use_tool(magnet, "Magnet")
  run_to_the_end(magnet)
  (rows, birds, twins) = (rows_of(magnet), birds_outcomes(magnet), twins_outcomes(magnet))
  magnet.close()

  first = rows[0]
  expect first.birds[0] == "80"
    and is_about(first.birds[1], -27.0)
    and is_about(first.birds[2], 98.0)
  expect first.twins[0] == "80" and is_about(first.twins[1], 3.0) and is_about(first.twins[2], 98.0)
  expect is_about(first.bend, -30.0) and first.tricks == ["magnet +120° at Tern Head", "none"]
  expect is_about(rows[1].bend, -9.0) and number(rows[4].bend).abs() < 4.0
  expect birds[..4] == ["0", "80", "0", "0"] and twins[..4] == ["0", "80", "0", "0"]
  expect is_about(birds[4], 1199.0, slack: 15.0) and is_about(birds[5], 6.2, slack: 0.15)
  expect is_about(twins[4], 1171.0, slack: 15.0) and is_about(twins[5], 5.8, slack: 0.15)

  sunset = set_up()
  sunset.click("One dusk only")
  sunset.type("Slide the sunset", "90")
  run_to_the_end(sunset)
  (bent, lost) = (rows_of(sunset), birds_outcomes(sunset))
  for k, bend in [53.0, 78.0, 86.0] { expect is_about(bent[k].bend, bend) }
  expect bent.all(row => row.tricks == ["sunset +90°", "sunset +90°"])
  expect lost[..2] == ["0", "0"] and lost[4..] == ["–", "–"]
  expect is_about(lost[2], 70.0) and is_about(lost[3], 10.0)

  expect twins_outcomes(sunset) == twins and bent.size > rows.size
  for k, row in bent {
    expect row.twins == (rows.get(k)?.twins else ["0", "–", "–"])
  }
}

test "a meal keeps all 80 birds flying for two nights, and their twins, and no record names it" {
  set_time_limit(3m)
  is_fed = each(true, false)
  tab = set_up()
  tab.click("Play")
  wait(22900ms)
  if is_fed { tab.press("g") }
  run_to_row(tab, 3)
  rows = rows_of(tab)
  expect rows.map(row => row.birds[0])
    == if is_fed { ["80", "80", "80"] } else { ["80", "71", "76"] }
  for row in rows {
    expect row.twins == row.birds and row.tricks == ["none", "none"]
  }
}

test "the page's tally is that of a world with no twins" {
  set_time_limit(5m)
  tab = set_up()
  use_tool(tab, "Magnet")
  tab.set_frame_rate(4)
  tab.click(role(:button, "Fast forward"))
  wait(50s)
  expect twins_outcomes(tab)[1] == "80"

  magnet = Magnet { at: tern_head, turn: 120 }
  world = calm_world_at(1401 + 2000, one_dusk: Tricks { magnet })
  tally = world.tally
  expect tab.texts(css(".tally dd"))
    == [world.travelers.size, tally.arrived, tally.stayed, tally.drowned].map(n => n.with_commas())
}

test "birds that have only a turned sky fly north, and their twins south" {
  set_time_limit(3m)
  tab = set_up()
  tab.click("One dusk only")
  for tool in ["Haze", "Aurora"] { use_tool(tab, tool) }
  tab.type("Rotate the stars", "180")
  run_to_row(tab, 1)
  row = rows_of(tab)[0]
  expect number(row.birds[1]).abs() >= 155.0 and is_about(row.twins[1], 3.0)
  expect 150.0 < number(row.bend).abs() <= 180.0
}

test "a night when no cue can be sensed is a row of dashes" {
  set_time_limit(3m)
  tab = set_up()
  for tool in ["Haze", "Cloud", "Aurora"] { use_tool(tab, tool) }
  run_to_row(tab, 2)
  rows = rows_of(tab)
  expect rows[0].birds == ["0", "–", "–"] and rows[0].twins == ["0", "–", "–"]
  expect rows[0].bend == "–" and rows[1].bend == "0°"
  expect is_about(rows[1].birds[0], 80.0) and is_about(rows[1].twins[0], 80.0)
}

// ## The plot

// Where a mark is, in degrees clockwise from the bottom of the plot, and its distance from the
// middle.
fn polar(tab: BrowserTab, mark: Str, x: Str, y: Str) -> (F64, F64) {
  [east, south] = [x, y].map(name => number(tab.attribute(css(mark), name) else "missing"))
    else panic("there are two")
  ((-east).atan2(south).to_degrees(), east.hypot(south))
}

fn dots_of(tab: BrowserTab, flock: Str) -> List<F64> {
  List.filled_by(tab.count(css(".plot .{flock} circle")), k => {
    polar(tab, ".plot .{flock} circle:nth-of-type({k + 1})", "cx", "cy").0
  })
}

// The plot has a dot for each flier, and its arrows point and reach as the row says.
fn expect_plot_of(tab: BrowserTab, night: Int) {
  row = rows_of(tab)[night - 1]
  expect tab.texts(css(".plot figcaption span"))[0] == "Night {night}"
  for (flock, figures) in [("birds", row.birds), ("twins", row.twins)] {
    expect "{tab.count(css(".plot .{flock} circle"))}" == figures[0]
    (degrees, length) = polar(tab, ".plot .{flock} line:not(.barb)", "x2", "y2")
    expect is_about(figures[1], degrees, slack: 0.5) and is_about(figures[2], length, slack: 0.5)
  }
}

test "a flock that a magnet splits under haze has two groups of dots, and a shorter arrow" {
  set_time_limit(3m)
  tab = set_up()
  tab.type("Turn the magnet", "-160")
  for tool in ["Haze", "Magnet"] { use_tool(tab, tool) }
  run_to_row(tab, 1)
  row = rows_of(tab)[0]
  expect 65.0 <= number(row.birds[2]) <= 85.0 and is_about(row.twins[2], 98.0)
  expect_plot_of(tab, 1)

  dots = dots_of(tab, "birds")
  expect dots.count(dot => dot > 20.0) > 20 and dots.count(dot => dot < -20.0) > 20
  expect dots.count(dot => dot.abs() <= 10.0) < 8
  expect dots_of(tab, "twins").all(dot => dot.abs() < 30.0)
}

test "the plot follows the newest row, except while one is picked" {
  set_time_limit(3m)
  tab = set_up()
  expect tab.count(css(".plot g circle")) == 0
  use_tool(tab, "Magnet")
  run_to_row(tab, 2)
  expect_plot_of(tab, 2)

  tab.press_in("Plot night 1", "enter")
  run_to_row(tab, 3)
  expect_plot_of(tab, 1)
  expect tab.attribute("Plot night 1", "aria-pressed") == "true"

  tab.click("Plot night 1")
  expect_plot_of(tab, 3)
}

test "the longest record fits a phone, and at 1440 by 900 it's in view with the map" {
  set_time_limit(5m)
  tab = set_up()
  tab.click("One dusk only")
  tab.type("Slide the sunset", "90")
  tab.type("Rotate the stars", "120")
  use_tool(tab, "Magnet", at: vec2(600, 60))
  run_to_the_end(tab)
  expect rows_of(tab).size >= 14

  tab.resize(1440, 900)
  [map, plot, nights, newest, outcomes] = [
    "#map", ".plot", ".nights", ".nights tbody tr", ".outcomes",
  ].map(selector => tab.bounding_boxes(css(selector))[0]) else panic("there are five")
  for box in [map, plot, nights, outcomes] {
    expect is_within(box, tab.bounding_box(css("main")), slack: 1.0)
  }

  expect is_within(newest, nights, slack: 1.0) and map.width >= 600.0
  expect not map.overlaps(tab.bounding_box(css(".record"))) and not plot.overlaps(nights)

  for (width, height) in [(320, 640), (390, 800), (800, 390)] {
    tab.resize(width, height)
    for part in [".panels", ".nights", ".outcomes"] {
      expect not tab.overflows_horizontally(css(part))
    }

    expect not tab.bounding_box(css("#map")).overlaps(tab.bounding_box(css(".panels")))
  }
}

// ## The notebook

fn notebook_of(tab: BrowserTab) -> List<Text> {
  if tab.is_visible("The notebook is empty") { return [] }
  tab.press_in(css(".notebook"), "enter")
  entries = tab.texts(css(".records button"))
  tab.press("escape")
  entries
}

fn open_record(tab: BrowserTab, entry: Str) {
  tab.click(css(".notebook"))
  tab.click(entry)
}

// The cells of the open record's copy.
fn copy_of(tab: BrowserTab) -> List<List<Text>> {
  tab.click("Copy")
  wait(250ms)
  expect tab.is_visible("Copied. Paste it into a spreadsheet.")
  copied = tab.copied() else panic("something was copied")
  copied.lines().map(line => line.split('\t').list().map(cell => "{cell}"))
}

test "a lesson stops an experiment, whose record is kept as it was, and runs its own past its end" {
  set_time_limit(5m)
  tab = set_up()
  use_tool(tab, "Magnet")
  run_to_row(tab, 2)
  (rows, outcomes) = (rows_of(tab), tab.texts(css(".outcomes tr")))
  tab.click("A false sunset")
  expect notebook_of(tab) == ["Day 8 at Tern Head, stopped early"]

  wait(3s)
  expect title_of(tab) == "Day 10 at Far Spruce running" and twins_outcomes(tab)[0] == "80"
  while tab.is_visible("End the lesson") {
    expect not is_paused(tab)
    wait(5s)
  }

  taught = rows_of(tab)
  expect taught.size == 3 and taught[0].tricks == ["sunset +45°", "none"]
  expect number(taught[0].bend) > 20.0 and taught[0].twins[0] == "80"
  run_to_row(tab, 4)
  expect notebook_of(tab) == ["Day 10 at Far Spruce, running", "Day 8 at Tern Head, stopped early"]

  open_record(tab, "Day 8 at Tern Head, stopped early")
  wait(5s)
  expect title_of(tab) == "Day 8 at Tern Head stopped early"
  expect rows.size == 2 and rows_of(tab) == rows and tab.texts(css(".outcomes tr")) == outcomes
  expect_plot_of(tab, 2)

  lines = copy_of(tab)
  expect lines[0].join(", ")
    == "Night, Birds flying, Birds' mean (°), Birds' agreement (%), Twins flying, Twins' mean (°), Twins' agreement (%), Bend (°), Tricks at dusk, Tricks at midnight"
  for k, row in rows {
    figures = (row.birds + row.twins + [row.bend]).map(figure => "{number(figure).to_fixed(0)}")
    expect lines[k + 1] == ["{k + 1}"] + figures + row.tricks
  }

  expect lines[3] == [""]
  expect lines[4] == ["Outcome (Day 8 at Tern Head, stopped early)", "Birds", "Twins"]
  expect lines[5..].map(cells => cells.join(" ")) == outcomes[1..]
}

test "a record with no row is dropped, and the notebook has the last eight until it's reloaded" {
  set_time_limit(5m)
  tab = set_up()
  tab.click("End experiment")
  expect notebook_of(tab).is_empty() and tab.count(css(".record")) == 0

  for _ in 0..9 {
    tab.click("New experiment")
    wait_for_pause(tab)
    run_to_row(tab, 1)
    tab.click("End experiment")
  }

  nests = ["Cloudberry Moor", "Far Spruce", "Larch Fell", "Tern Head"]
  names = List.filled_by(8, k => "Day {17 - k} at {nests[(16 - k) % 4]}")
  expect notebook_of(tab) == names.map(name => "{name}, stopped early")
  tab.click("Close the record")
  expect tab.count(css(".record")) == 0

  for name in names {
    open_record(tab, "{name}, stopped early")
    expect title_of(tab) == "{name} stopped early" and rows_of(tab).size == 1
  }

  tab.reload()
  expect notebook_of(tab).is_empty()
}

// ## With no mouse

test "an experiment can be set up, read, copied and ended with only a keyboard" {
  set_time_limit(3m)
  tab = open_panels()
  tab.set_frame_rate(4)
  tab.press("e")
  wait_for_pause(tab)
  tab_to(tab, "One dusk only")
  tab.press("space")
  for key in ["m", "f"] { tab.press(key) }
  wait(9s)
  expect rows_of(tab)[1].tricks == ["magnet +120° at Tern Head", "magnet +120° at Tern Head"]

  for control in ["Copy", "Plot night 1", "End experiment", "Close the record"] {
    tab_to(tab, control)
    tab.press("enter")
    if control == "Plot night 1" { expect_plot_of(tab, 1) }
  }

  expect tab.copied() is not none and tab.count(css(".record")) == 0
  tab_to(tab, css(".notebook"))
  for key in ["enter", "down", "enter"] { tab.press(key) }
  expect title_of(tab) == "Day 8 at Tern Head stopped early"

  // The page's own keys still work from there.
  tab.press("e")
  expect title_of(tab) == "Day 10 at Far Spruce running"
}

test "an experiment can be set up, read, copied and ended by touch on a phone" {
  set_time_limit(3m)
  tab = open_blank_tab()
  tab.add_touch_screen()
  tab.resize(360, 640)
  tab.set_frame_rate(4)
  tab.visit("/")
  tab.tap("New experiment")
  wait_for_pause(tab)

  side = tab.bounding_box(css("#map")).width
  tab.finger_down(css("#map"), side * F64(tern_head.x) / 1500.0, side * F64(tern_head.y) / 1500.0)
  tab.finger_up()
  tab.tap(role(:button, "Fast forward"))
  wait(9s)
  for control in ["Plot night 1", "Copy", "End experiment"] {
    tab.tap(control)
    wait(1s)  // A quicker tap on the same spot would be ignored, as half of a double one.
  }

  expect rows_of(tab)[0].tricks == ["magnet +120° at Tern Head", "none"]
  expect title_of(tab) == "Day 8 at Tern Head stopped early" and tab.copied() is not none
  expect_plot_of(tab, 1)
}
