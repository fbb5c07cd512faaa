// The record of where the birds have flown in the last few days.
import shading { Vec2 }
import ../rules/angle
import ../rules/bird { Bird }
import ./clock

pub const days_kept = 5

// A longer stroke is cheaper to draw, and a shorter one follows a turn better.
pub const ticks_per_stroke = 3

// What a bird is steering by. `stars` and `field` are their shares of its trust, and both are 0.0
// if it can sense neither, or is making for land that it sees. `error` is how many degrees its
// compasses put south from the true one.
pub data Steering { stars: F32 = 0, field: F32 = 0, error: F32 = 0 }

pub fn Steering.of(bird: Bird, tick: Int) -> Steering {
  if bird.seeks_land(clock.phase_of(tick)) and bird.landfall != :out_of_sight { return Steering {} }
  opinion = bird.mind.opinion(bird.senses) else return Steering {}
  stars = if bird.senses.has(:stars) { bird.mind.compass(:stars).trust } else { 0 }
  field = if bird.senses.has(:field) { bird.mind.compass(:field).trust } else { 0 }
  total = F32(max(stars + field, 1))
  error = angle.to_radians(opinion.south).to_degrees().abs()
  Steering { stars: F32(stars) / total, field: F32(field) / total, error }
}

// `bird` is the low bits of its id, which are all that a shader can compare quickly. `time` is the
// tick when it reached `to`.
pub data Stroke { bird: u32, from: Vec2, to: Vec2, time: F32, steering: Steering }

// A past day's strokes never change, so they need only be sent to the GPU once.
pub data Sheet { day: Int, strokes: List<Stroke> = [] }

pub type Trails { pub readonly sheets: List<Sheet> = [] }

pub fn Trails.new() -> Trails { Trails {} }

pub fn Trails.add(edit self, tick: Int, strokes: [Stroke]) {
  today = clock.day_of(tick)
  if @sheets.last()?.day != today {
    @sheets.retain(sheet => sheet.day >= today - days_kept)
    @sheets.push(Sheet { day: today })
  }

  @sheets[@sheets.size - 1].strokes.extend(strokes)
}

// The strokes that were added at this tick, which has to be the latest.
pub fn Trails.made_at(self, tick: Int) -> [Stroke] {
  sheet = @sheets.last() else return []
  sheet.strokes[sheet.strokes.partition_point(stroke => stroke.time < F32(tick))..]
}
