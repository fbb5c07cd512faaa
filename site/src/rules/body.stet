// Where a bird is, and the fat that got it there. A mile costs one unit. Other modules can only
// move or feed a Body through these methods, so the rules here hold whatever they do.
import ./angle { Angle }

// Places are whole numbers of paces, so that a distance can be proved.
pub const mile = 10_000
pub const most_fat = 480

pub data Place { east: Int, south: Int }

pub type Fat = Int where 0 <= it <= most_fat

pub type Body {
  pub readonly at: Place,
  pub readonly is_flying: Bool = false,
  pub readonly fat: Fat = 0,
  pub readonly fat_gained: Size = 0,
  pub readonly miles_flown: Size = 0,
}
  // Every unit that was ever gained is either still carried, or has paid for one mile.
  claim @fat_gained == @fat + @miles_flown

// A bird starts with nothing, so even its first mile is paid for at a stop.
pub fn Body.new(at: Place) -> Body {
  claim result.at == at and result.fat_gained == 0 and not result.is_flying

  Body { at }
}

pub fn Body.take_off(edit self) {
  claim self == Body { ..old self, is_flying: true }

  @is_flying = true
}

pub fn Body.land(edit self) {
  claim self == Body { ..old self, is_flying: false }

  @is_flying = false
}

// A bird eats only on the ground, and only until it's full.
pub fn Body.feed(edit self, offered: Fat) {
  claim @fat == if @is_flying { Int(old @fat) } else { min(old @fat + offered, most_fat) }
  claim @at == old @at and @miles_flown == old @miles_flown and @is_flying == old @is_flying

  if @is_flying { return }
  eaten = min(offered, most_fat - @fat)
  @fat += eaten
  @fat_gained += eaten
}

// Flies one mile, if the bird is in the air and can pay for it.
pub fn Body.fly_mile(edit self, heading: Angle) {
  spec can_pay = old @is_flying and old @fat > 0

  claim if not can_pay { self == old self }
  claim if can_pay {
    @fat == old @fat - 1 and @miles_flown == old @miles_flown + 1
  }

  claim if can_pay {
    is_a_mile(@at.east - old @at.east, @at.south - old @at.south)
  }

  claim @is_flying == old @is_flying

  if not @is_flying or @fat == 0 { return }
  step = stride(heading)
  @at = Place { east: @at.east + step.east, south: @at.south + step.south }
  @fat -= 1
  @miles_flown += 1
}

// Never more than a mile, and less than a pace short of one.
spec fn is_a_mile(east: Int, south: Int) -> Bool {
  (mile - 1) * (mile - 1) <= east * east + south * south <= mile * mile
}

// The second side comes from Pythagoras and not from a cosine, so that no rounding can give a bird
// more than the mile that it paid for.
fn stride(heading: Angle) -> Place {
  claim is_a_mile(result.east, result.south)

  east = (-angle.to_radians(heading).sin() * F32(mile)).to_int_clamped(-mile, mile)
  rest = (mile * mile - east * east).isqrt()
  is_southward = Int(heading).abs() <= angle.half_turn / 2
  Place { east, south: if is_southward { rest } else { -rest } }
}
