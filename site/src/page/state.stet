// The world that the page shows, the tricks that are played on it, and the notebook that records
// it. Only this file can change them. app.stet says when a tick is taken.
import shading { Vec2 }
import ../world/notebook { Eaters, Notebook }
import ../world/tricks { Magnet, Tricks, farthest_slide }
import ../world/weather { Kind }
import ./lessons { Showing }
import ./opening { opening_tricks, opening_world }

pub var world = opening_world()
pub var tricks = opening_tricks
pub var notebook = Notebook()

pub fn step() { @notebook.step(edit @world, @tricks) }

pub fn feed(flock: Int) -> Eaters? { @notebook.feed(edit @world, flock) }

pub fn begin_record() { @notebook.begin_experiment(@world.tick) }

pub fn end_record() { @notebook.end_experiment() }

pub fn direct(showing: Showing) { showing.direct(edit @world, edit @tricks) }

// ## Tricks

// While the magnet is off the map, it has the turn that the viewer last gave it.
var chosen_turn = 120
pub live magnet_turn = @tricks.magnet?.turn else @chosen_turn

pub fn slide_sunset(degrees: Int) {
  @tricks.sunset = degrees.clamp(-farthest_slide, farthest_slide)
}

pub fn turn_stars(degrees: Int) { @tricks.stars = degrees }

pub fn move_magnet(at: Vec2) { @tricks.magnet = Magnet { at, turn: @magnet_turn } }

pub fn turn_magnet(degrees: Int) {
  @chosen_turn = degrees
  if edit @tricks.magnet is some(magnet) { magnet.turn = degrees }
}

pub fn remove_tricks() { @tricks = Tricks {} }

pub fn take_back(showing: Showing) { showing.take_back(edit @tricks) }

// ## Weather

pub fn paint(kind: Kind, at: Vec2) { @world.weather.paint(kind, at) }

// A lesson needs a clear sky, and the viewer gets this back when it's over.
var wants_weather = true

pub fn set_changeable_weather(is_on: Bool) {
  @wants_weather = is_on
  @world.weather.set_changeable(is_on)
}

pub fn suspend_weather() { @world.weather.set_changeable(false) }

pub fn resume_weather() {
  if @wants_weather { @world.weather.set_changeable(true) }
}
