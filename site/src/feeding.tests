// "Feed the flock", as the viewer presses it and reads what it did.
import shading { vec2 }
import test_tabs { BrowserTab, css, role, wait }
import ./helpers {
  bird_of, clock_of, fat_of, is_paused, open_panels, pace_of, play_for, rows_of, scroll_to, set_up,
  set_up_on_phone, story_of, tab_to, use_tool,
}

with test_tabs

fn compasses_of(tab: BrowserTab) -> List<Text> { tab.texts(css(".gauge:not(.fat)")) }

// Each ends with the button that dismisses it.
fn notes_of(tab: BrowserTab) -> List<Text> {
  tab.texts(css(".toast")).map(note => note.replace(" ×", ""))
}

// Paused on day 8 with the weather off and no experiment, following bird 609, which has just
// hatched.
fn at_the_nest() -> BrowserTab {
  tab = set_up()
  tab.click("End experiment")
  expect bird_of(tab) == "Bird 609 fledged on day 8"
  expect fat_of(tab) == ["9 units", "9 gained", "0 miles flown"]
  tab
}

fn expect_first_meal(tab: BrowserTab) {
  expect notes_of(tab) == ["Fed 80 birds."]
  expect fat_of(tab) == ["480 units", "480 gained", "0 miles flown"]
  expect is_paused(tab) and tab.is_disabled("Remove tricks") and tab.is_disabled("Feed the flock")
}

test "the button fills the flock at once, and then the key does nothing" {
  set_time_limit(3m)
  tab = at_the_nest()
  tab.click("Feed the flock")
  expect_first_meal(tab)
  wait(10s)
  expect notes_of(tab).is_empty()

  before = tab.screen()
  tab.press("g")
  expect tab.screen() == before and notes_of(tab).is_empty()
}

test "a full bird gains no more, and waits for nightfall" {
  set_time_limit(3m)
  (is_fed, fat) = each((true, 480), (false, 360))
  tab = at_the_nest()
  if is_fed { tab.click("Feed the flock") }
  play_for(tab, 7900ms)
  expect clock_of(tab) == "Day 8, night" and tab.is_visible("Waiting to leave Tern Head.")
  expect fat_of(tab) == ["{fat} units", "{fat} gained", "0 miles flown"]
}

test "the key feeds the followed flock, and no other" {
  set_time_limit(3m)
  unfed = at_the_nest()
  unfed.press("n")
  older = unfed.texts(css(".bird"))
  unfed.close()

  tab = at_the_nest()
  tab.press("g")
  expect_first_meal(tab)
  tab.press("n")
  expect tab.texts(css(".bird small")) == ["fledged on day 7"]
  expect tab.texts(css(".bird")) == older and tab.is_enabled("Feed the flock")
}

test "a scattered flock is fed, and keeps its miles, its corrections and its trust" {
  set_time_limit(3m)
  tab = at_the_nest()
  play_for(tab, 22900ms)
  expect fat_of(tab) == ["264 units", "522 gained", "258 miles flown"]
  compasses = compasses_of(tab)
  tab.click("Feed the flock")
  expect notes_of(tab) == ["Fed 80 birds."] and compasses_of(tab) == compasses
  expect fat_of(tab) == ["480 units", "738 gained", "258 miles flown"]
}

test "a meal changes no correction that a magnet teaches, and isn't removed with the tricks" {
  set_time_limit(3m)
  (is_fed, fat) = each((true, "480 units"), (false, "360 units"))
  tab = at_the_nest()
  use_tool(tab, "Magnet")
  if is_fed { tab.click("Feed the flock") }
  play_for(tab, 7900ms)
  expect tab.texts(css(".gauge.cue-field .large")) == ["correction −74°"]
  tab.click("Remove tricks")
  expect fat_of(tab)[0] == fat
}

// Plays on, feeds the flock in every tick when it can be fed, and returns the notes.
fn feed_until_second_dusk(tab: BrowserTab) -> List<Text> {
  tab.click("Play")
  var notes = List<Text>()
  while clock_of(tab) != "Day 9, dusk" {
    wait(100ms)
    if tab.is_disabled("Feed the flock") { continue }
    tab.press("g")
    notes.extend(notes_of(tab))
    tab.press_in("Dismiss", "enter")
  }

  notes
}

test "a flock in the air can't be fed, and each bird is counted once as it lands" {
  set_time_limit(3m)
  tab = at_the_nest()
  play_for(tab, 12400ms)
  in_flight = fat_of(tab)
  tab.press("g")
  expect tab.is_disabled("Feed the flock") and notes_of(tab).is_empty()
  expect fat_of(tab) == in_flight

  notes = feed_until_second_dusk(tab)
  expect notes.has("Fed 1 bird.")
  expect notes.sum(note => note.words().list()[1].to_int() else panic("it has a count")) == 80
}

test "birds that sit the night out can be fed, though the followed one is flying" {
  set_time_limit(3m)
  tab = at_the_nest()
  play_for(tab, 32400ms)
  in_flight = fat_of(tab)
  expect clock_of(tab) == "Day 9, night" and story_of(tab).contains("Flying south")
  tab.press("g")
  expect notes_of(tab) == ["Fed 9 birds."] and tab.is_disabled("Feed the flock")
  expect fat_of(tab) == in_flight
}

test "the same press feeds the twins, whether or not a trick has put every real bird in the air" {
  set_time_limit(3m)
  (sunset, note, birds) = each(("-90", "Fed 9 twins.", "−18°"), ("0", "Fed 9 birds.", "+3°"))
  tab = set_up()
  tab.type("Slide the sunset", sunset)
  play_for(tab, 29500ms)
  expect tab.is_enabled("Feed the flock")
  tab.press("g")
  expect notes_of(tab) == [note] and tab.is_disabled("Feed the flock")

  play_for(tab, 3s)
  [_, second] = rows_of(tab) else panic("two midnights have passed")
  expect second.birds[..2] == ["80", birds] and second.twins[..2] == ["80", "+3°"]
}

test "a twin that lands while every real bird is full or flying is fed and counted by itself" {
  set_time_limit(3m)
  tab = set_up()
  tab.type("Slide the sunset", "-90")
  play_for(tab, 16900ms)
  expect feed_until_second_dusk(tab).has("Fed 1 twin.")
}

test "a meal leaves the pace, a lesson and its trick as they were" {
  set_time_limit(3m)
  pace = each("Pause", "Play", "Fast forward")
  tab = open_panels()
  tab.click("A false sunset")
  wait(2s)
  tab.click(role(:button, pace))
  tab.press("g")
  expect notes_of(tab) == ["Fed 80 birds."]
  expect pace_of(tab) == pace
  expect tab.is_visible("End the lesson") and tab.value("Slide the sunset") == "45"
}

test "Tab reaches the button, and the keys still work once it has disabled itself" {
  set_time_limit(3m)
  tab = at_the_nest()
  expect tab.bounding_box("Feed the flock").width > 0.0  // This needs a real browser.
  tab_to(tab, "Feed the flock")
  tab.press(each("enter", "space"))
  expect_first_meal(tab)
  tab.press("p")
  expect not is_paused(tab)
}

test "on a phone, the column scrolls to the button, and a tap feeds the flock" {
  set_time_limit(3m)
  tab = set_up_on_phone()
  tab.tap("End experiment")
  scroll_to(tab, "Feed the flock", 100.0)
  (column, button) = (tab.bounding_box(css(".panels")), tab.bounding_box("Feed the flock"))
  expect column.y <= button.y and button.y + button.height <= 844.0
  expect not tab.overflows_horizontally(css(".panels"))
  tab.tap("Feed the flock")
  expect_first_meal(tab)
}
