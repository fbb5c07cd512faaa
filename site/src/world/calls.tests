import shading { vec2 }

fn caller(id: Int, x: F32, y: F32, degrees: Int) -> Caller {
  Caller { id, at: vec2(x, y), heading: angle.degrees(degrees) }
}

test "a bird hears its neighbors, but neither itself nor those far off" {
  chorus = Chorus([
    caller(1, 20, 0, 20),
    caller(2, 0, 0, -90),
    caller(3, -20, 0, 40),
    caller(4, 20, 20, 170),
    caller(5, -25, 0, 170),
  ])

  expect chorus.heard_by(2, vec2(0, 0)) == Opinion { south: angle.degrees(30), weight: 138 }
  expect chorus.heard_by(6, vec2(0, 60)) is none
}

test "a crowd counts for no more than eight calls" {
  chorus = Chorus(List.filled_by(50, id => caller(id, 0, 0, 10)))
  expect chorus.heard_by(0, vec2(0, 0))?.weight == 560
}

test "calls that cancel out tell a bird nothing" {
  chorus = Chorus([caller(1, 0, 0, 90), caller(2, 0, 0, -90)])
  expect chorus.heard_by(0, vec2(0, 0)) is none
}

// Each pair flies in opposite ways, so that there are calls that cancel out.
test "whatever the calls, turning them all turns what's heard by as much" (
  singles: List<Angle>,
  pairs: List<Angle>,
  by: Angle,
) {
  headings = singles + pairs + pairs.map(heading => angle.wrap(heading + angle.half_turn))
  [plain, turned] = [0, by].map(turn => {
    callers =
      headings.map(heading => Caller { id: 1, at: vec2(0, 0), heading: angle.wrap(heading + turn) })
    Chorus(callers).heard_by(0, vec2(0, 0))
  }) else panic("there are two")

  if plain is some(one) and turned is some(other) {
    expect angle.gap(angle.wrap(one.south + by), other.south) <= 2
  } else {
    expect (plain?.weight else 1) == 1 and (turned?.weight else 1) == 1
  }
}
