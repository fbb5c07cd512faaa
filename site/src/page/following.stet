// The bird that the page follows, and the meal that its flock can be given.
import shading { Vec2 }
import widgets/toasts
import ../world/report { Report }
import ./opening { opening_focus }
import ./state

var followed_id = nearest_id(opening_focus)

pub live report: Report? = state.world.travelers
  .first_where(one => one.id == @followed_id)
  .map(one => Report.on(one, state.world, state.tricks))

fn nearest_id(at: Vec2) -> Int? {
  state.world.travelers.min_by(one => (one.at() - at).length_squared())?.id
}

pub fn follow(id: Int?) { @followed_id = id }

pub fn follow_nearest(at: Vec2) { @followed_id = nearest_id(at) }

// The flocks are taken from the newest to the oldest, and then round again.
pub fn follow_next_flock() {
  flock = @report?.traveler.flock else 0
  older = state.world.travelers.last_where(one => one.flock < flock)
  @followed_id = (older else state.world.travelers.last())?.id
}

// When one journey ends, the page takes up the newest.
pub fn keep_following() {
  if not state.world.travelers.any(one => one.id == @followed_id) {
    @followed_id = state.world.travelers.last()?.id
  }
}

// ## Feeding

pub live can_feed =
  @report is some(report) and state.notebook.eaters(state.world, report.traveler.flock) is not none

pub fn feed_flock() {
  flock = @report?.traveler.flock else return
  eaters = state.feed(flock) else return
  match eaters {
    :birds(count) => toasts.show("Fed {count.with_noun("bird", "birds")}.")
    :twins(count) => toasts.show("Fed {count.with_noun("twin", "twins")}.")
  }
}
