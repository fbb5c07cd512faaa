fn fan_of(tenths: [Int]) -> Fan { Fan { headings: tenths.map(angle.wrap) } }

fn figures(tenths: [Int]) -> (Int?, Int?) { (fan_of(tenths).mean(), fan_of(tenths).agreement()) }

test "headings are added as arrows, with west as plus" {
  expect figures([900]) == (some(90), some(100))
  expect figures([0, -900]) == (some(-45), some(71))
  expect figures([0, 0, 900]) == (some(27), some(75))

  // These lie on either side of north, so the mean of their numbers would be near south.
  expect figures([1600, -1700]) == (some(175), some(97))
}

test "with none flying there are no figures, and under 10% there's only the agreement" {
  expect figures([]) == (none, none)
  expect figures([900, -900]) == (none, some(0))

  // These agree by 9.6%, and it's rounded only after it has been found wanting.
  expect figures([845, -845]) == (none, some(10))

  (south, scattered) = (fan_of([0]), fan_of([845, -845]))
  expect bend(south, scattered) is none and bend(scattered, south) is none
  expect bend(south, fan_of([])) is none and bend(fan_of([]), south) is none
}

test "an agreement of just 10% has a mean, whichever way it points" {
  for degrees in -179..180 {
    headings = List.filled(11, degrees * 10) + List.filled(9, degrees * 10 + 1800)
    expect figures(headings) == (some(degrees), some(10))
  }
}

test "a lone flier's mean is its own heading, with halves rounded away from south" {
  for tenths in 0..1800 {
    expect fan_of([tenths]).mean() == (tenths + 5) / 10
    expect fan_of([-tenths]).mean() == -((tenths + 5) / 10)
  }
}

test "the bend is the shorter turn, clockwise is plus, and it's rounded last" {
  expect bend(fan_of([30]), fan_of([-270])) == -30
  expect bend(fan_of([1700]), fan_of([-1700])) == 20
  expect bend(fan_of([-1000]), fan_of([1000])) == -160

  // Both of these means round to 0°, and the next two to 0° and 1°.
  expect bend(fan_of([-4]), fan_of([4])) == 1
  expect bend(fan_of([4]), fan_of([6])) == 0
}

test "turning any fan bends it by just that much, and leaves its agreement alone" (
  headings: List<Angle>,
  by: i8,
) {
  (plain, turned) = (Fan { headings }, fan_of(headings.map(heading => heading + Int(by) * 10)))
  expect turned.agreement() == plain.agreement() and 0 <= (plain.agreement() else 0) <= 100
  expect bend(plain, turned) == plain.mean().map(_ => Int(by))
}
