// The world's time, which is counted in ticks from the first morning.
import ../rules/senses { Phase }

pub const ticks_per_second = 10
pub const dusk_begins = 40
pub const night_begins = 80
pub const dawn_begins = 170
pub const ticks_per_day = 200
pub const midnight = (night_begins + dawn_begins) / 2

pub fn time_of_day(tick: Int) -> Int { tick.floor_mod(ticks_per_day) }

pub fn day_of(tick: Int) -> Int { tick.floor_div(ticks_per_day) }

pub fn phase_of(tick: Int) -> Phase {
  time = time_of_day(tick)
  if time < dusk_begins { return :day }
  if time < night_begins { return :dusk }
  if time < dawn_begins { :night } else { :dawn }
}

expect [0, 39, 40, 79, 80, 169, 170, 199, 200].map(phase_of)
  == [:day, :day, :dusk, :dusk, :night, :night, :dawn, :dawn, :day]
