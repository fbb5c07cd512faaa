// Patches of weather, which form, drift east and clear. Each kind hides one cue.
import shading { Vec2, noise, random, smoothstep, vec2 }
import ../rules/senses { Conditions, Phase }

// A patch of each kind forms every `interval` ticks, no farther south than `limit`.
pub table Kind | interval: Int | limit: F32 {
  haze         | 190           | 1200
  cloud        | 115           | 1250
  aurora       | 280           | 620
}

// The edge of a patch strays up to this many miles from a circle.
pub const raggedness: F32 = 60

const wind = vec2(0.35, 0.04)
const brush_radius: F32 = 95

// A patch takes this many ticks to grow, and as many to clear.
const forming: F32 = 110

pub data Patch { kind: Kind, at: Vec2, full_radius: F32, age: F32, lifetime: F32 }

pub fn Patch.radius(self) -> F32 {
  @full_radius * smoothstep(0, forming, min(@age, @lifetime - @age))
}

// How many miles inside this patch a place is. The place has to have been through `ragged`.
pub fn Patch.depth(self, place: Vec2) -> F32 { @radius() - (place - @at).length() }

// Pushes a place a little way off, so that no patch is round.
pub fn ragged(at: Vec2) -> Vec2 {
  broad = at.rotate(vec2(0.8, 0.6)) / 95
  at + vec2(noise(broad) - 0.5, noise(broad + vec2(17, 5)) - 0.5) * (raggedness * 1.4)
}

// While it isn't `changeable`, the only weather is what the viewer paints.
pub type Weather { pub readonly patches: List<Patch> = [], pub readonly is_changeable: Bool }

pub fn Weather.new(is_changeable: Bool) -> Weather { Weather { is_changeable } }

// Turning the weather off clears the sky too.
pub fn Weather.set_changeable(edit self, is_changeable: Bool) {
  @is_changeable = is_changeable
  if not is_changeable { @patches.clear() }
}

pub fn Weather.step(edit self, tick: Int) {
  for edit patch in @patches {
    patch.at += wind
    patch.age += 1
  }

  @patches.retain(patch => patch.age < patch.lifetime)
  for kind in Kind.all {
    if @is_changeable and tick % kind.interval == 0 { @patches.push(natural_patch(kind, tick)) }
  }
}

pub fn after_step(before: Weather, tick: Int) -> Weather? {
  var after = before
  after.step(tick)
  after
}

fn natural_patch(kind: Kind, tick: Int) -> Patch {
  seed = tick *% 16 +% Int(kind) * 4
  Patch {
    kind,
    at: vec2(random(seed) * 1300, 100 + random(seed +% 1) * (kind.limit - 100)),
    full_radius: 100 + random(seed +% 2) * 80,
    age: 0,
    lifetime: 380 + random(seed +% 3) * 260,
  }
}

// A painted patch appears fully grown, and lasts about two days.
fn painted_patch(kind: Kind, at: Vec2, radius: F32) -> Patch {
  Patch { kind, at, full_radius: radius, age: forming, lifetime: forming + 480 }
}

// Painting well inside a patch of the same kind renews it. So painted patches stay apart, and
// there can only be as many as there's room for.
pub fn Weather.paint(edit self, kind: Kind, at: Vec2) {
  for edit patch in @patches {
    if patch.kind == kind and patch.depth(at) > raggedness {
      patch = painted_patch(kind, patch.at, max(patch.radius(), brush_radius))
      return
    }
  }

  @patches.push(painted_patch(kind, at, brush_radius))
}

pub spec fn Weather.hangs_over(self, at: Vec2, kind: Kind) -> Bool {
  any patch in @patches { patch.kind == kind and patch.depth(ragged(at)) > 0 }
}

pub fn Weather.conditions(self, at: Vec2, phase: Phase) -> Conditions {
  claim result.phase == phase
  claim result.has_haze == @hangs_over(at, :haze)
  claim result.has_cloud == @hangs_over(at, :cloud)
  claim result.has_aurora == @hangs_over(at, :aurora)

  place = ragged(at)
  Conditions {
    phase,
    has_haze: @covers(place, :haze),
    has_cloud: @covers(place, :cloud),
    has_aurora: @covers(place, :aurora),
  }
}

fn Weather.covers(self, place: Vec2, kind: Kind) -> Bool {
  @patches.any(patch => patch.kind == kind and patch.depth(place) > 0)
}

// How many miles inside this kind of weather a place is, which is negative outside it.
pub fn Weather.depth(self, kind: Kind, at: Vec2) -> F32 {
  place = ragged(at)
  @patches.filter(patch => patch.kind == kind).map(patch => patch.depth(place)).max() else -1000
}
