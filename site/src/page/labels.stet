// The names that are written on the map.
import shading { Vec2, vec2 }
import ../world/continent
import ../world/stops

data Region { name: Text, at: Vec2 }

const regions: List<Region> = [
  Region { name: "The Nesting Grounds", at: vec2(750, 28) },
  Region { name: "The Sallow Waste", at: vec2(690, 915) },
  Region { name: "The Winter Woods", at: vec2(740, 1365) },
]

pub view Labels() {
  <div class="labels" aria-hidden="true">
    for region in regions key region.name {
      <Label class="region" at={region.at}>{region.name}</Label>
    }
    for stop in stops.all key stop.name { <Label class="stop" at={stop.at}>{stop.name}</Label> }
  </div>
}

pub view Label(at: Vec2, children: view(), ...span) {
  (left, top) = (F64(at.x * 100 / continent.size), F64(at.y * 100 / continent.size))

  <span style.left="{left}%" style.top="{top}%" ...>children()</span>
}
