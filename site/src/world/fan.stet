// The headings of a flock's fliers at one moment, and the figures that sum them up.
import ../rules/angle { Angle }

// Headings that agree less than this many percent have no mean worth giving.
const least_agreement = 10.0

pub data Fan { headings: List<Angle> }

// The sum of the headings, as arrows of length one, over their number. `degrees` is from true
// south, with west as plus, and `percent` is its length. Neither is rounded.
pub data Arrow { degrees: F64, percent: F64 }

fn Fan.resultant(self) -> Arrow? {
  if @headings.is_empty() { return none }
  radians = @headings.map(heading => (F64(heading) / angle.degree).to_radians())
  (west, south) = (radians.sum(one => one.sin()), radians.sum(one => one.cos()))
  Arrow {
    degrees: west.atan2(south).to_degrees(),
    percent: settled(west.hypot(south) * 100.0 / F64(@headings.size)),
  }
}

pub fn Fan.arrow(self) -> Arrow? {
  arrow = try @resultant()
  if arrow.percent < least_agreement { none } else { arrow }
}

pub fn Fan.mean(self) -> Int? { whole((try @arrow()).degrees) }

pub fn Fan.agreement(self) -> Int? { whole((try @resultant()).percent) }

// The shorter turn from one fan's mean to another's, with clockwise as plus.
pub fn bend(from: Fan, to: Fan) -> Int? {
  turn = (try to.arrow()).degrees - (try from.arrow()).degrees
  whole((turn + 180.0).floor_mod(360.0) - 180.0)
}

// Sines aren't exact, and would leave a figure such as 10 or 2.5 a hair to either side of itself.
fn settled(figure: F64) -> F64 { figure.round_to(9) }

fn whole(figure: F64) -> Int { settled(figure).round().to_int_clamped() }
