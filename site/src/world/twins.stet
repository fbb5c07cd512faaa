// One flock, as it would have flown with no trick. Birds listen to other flocks too, so the twins
// live in a copy of the whole world, where no caller has been tricked since they hatched.
import ./clock
import ./migration { Migration, flock_size }
import ./trails { Trails }
import ./traveler { Traveler }
import ./tricks { Tricks }
import ./weather { Weather }

// `trails` has only the twins' strokes. Each twin has its bird's id, from `first_id` on.
pub type Twins {
  pub readonly world: Migration,
  pub readonly trails: Trails = Trails(),
  flock: Int,
  first_id: Int,
}

// `world` is on the morning when the flock is about to hatch.
pub fn Twins.new(world: Migration) -> Twins {
  Twins { world, flock: clock.day_of(world.tick), first_id: world.tally.fledged }
}

// In a tick, the weather is all that the twins' world gets from the real one.
pub fn Twins.step(edit self, weather: Weather) {
  @world.weather = weather
  @world.step(Tricks {})

  first = u32.wrap(@first_id)
  strokes = @world.trails.made_at(@world.tick).filter(stroke => stroke.bird -% first < flock_size)
  @trails.add(@world.tick, strokes)
}

// Which of them eat depends on them alone, since a trick may have changed which real birds do.
pub fn Twins.feed(edit self, flock: Int) { @world.feed(flock) }

// Those that are still on their way.
pub fn Twins.travelers(self) -> List<Traveler> { @world.members_of(@flock) }
