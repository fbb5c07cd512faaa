// What an experiment has found: a row for each midnight, and what became of both flocks.
import ./clock
import ./fan { Fan }
import ./migration { Migration }
import ./tricks { Tricks }

pub type Status = running | finished | stopped

// `day` is when the flock hatched. No two experiments get a row on the same flock.
pub data Record {
  day: Int,
  status: Status = :running,
  rows: List<Row> = [],
  birds: Outcomes = Outcomes {},
  twins: Outcomes = Outcomes {},
}

pub data Row { birds: Fan, twins: Fan, at_dusk: Tricks, at_midnight: Tricks }

pub fn Row.bend(self) -> Int? { fan.bend(@twins, @birds) }

// `miles` and `ticks` are totals, of the journeys that ended in arrival.
pub data Outcomes {
  on_the_way: Int = 0,
  arrived: Int = 0,
  stayed: Int = 0,
  drowned: Int = 0,
  miles: Int = 0,
  ticks: Int = 0,
}

// Adds the flock's journeys that ended in the world's last tick.
pub fn Outcomes.follow(edit self, world: Migration, flock: Int) {
  @on_the_way = world.travelers.count(one => one.flock == flock)
  for ending in world.endings {
    if ending.flock != flock or ending.tick != world.tick - 1 { continue }
    match ending.fate {
      :arrived => {
        @arrived += 1
        @miles += ending.miles
        @ticks += ending.tick - flock * clock.ticks_per_day
      }
      :stayed => @stayed += 1
      :drowned => @drowned += 1
    }
  }
}

pub fn Outcomes.mean_miles(self) -> Int? { rounded(@miles, @arrived) }

pub fn Outcomes.mean_tenths_of_days(self) -> Int? {
  rounded(@ticks * 10, @arrived * clock.ticks_per_day)
}

fn rounded(total: Int, parts: Int) -> Int? {
  if parts <= 0 { none } else { (2 * total + parts).floor_div(2 * parts) }
}

test rounded {
  0, 0  => none
  14, 4 => some(4)
  13, 4 => some(3)
}
