// One night's headings on a round plot, with north up.
import ../rules/angle
import ../world/fan { Fan }
import ../world/record { Row }

// An arrow of full agreement reaches the rim.
const rim = 100.0
const arrowhead = 14.0

// The dots lie outside that, in two rings, so that nothing hides them.
const twins_ring = 108.0
const birds_ring = 118.0

pub view Plot(row: read Row?) {
  <svg
    viewBox="-140 -140 280 280"
    role="img"
    aria-label="A dot for each flier's heading, and an arrow for each mean, with north up. The table has the figures."
  >
    <circle class="rim" r={rim}/>
    <path class="axes" d="M -100 0 H 100 M 0 -100 V 100"/>
    <text y="-131">"N"</text>
    <text x="131">"E"</text>
    <text y="132">"S"</text>
    <text x="-131">"W"</text>
    if row is some(night) {
      <Marks class="twins" fan={night.twins} ring={twins_ring}/>
      <Marks class="birds" fan={night.birds} ring={birds_ring}/>
    }
  </svg>
}

// The place that's so far from the middle, and so many degrees clockwise from south.
fn place(degrees: F64, distance: F64) -> (F64, F64) {
  (-degrees.to_radians().sin() * distance, degrees.to_radians().cos() * distance)
}

view Marks(fan: Fan, ring: F64, ...g) {
  <g ...>
    for k, heading in fan.headings key k {
      (x, y) = place(F64(heading) / angle.degree, ring)
      <circle cx={x} cy={y} r="3.3"/>
    }
    if fan.arrow() is some(arrow) {
      (x, y) = place(arrow.degrees, arrow.percent / 100.0 * rim)
      <line x2={x} y2={y}/>
      for k, side in [-155.0, 155.0] key k {
        (across, down) = place(arrow.degrees + side, arrowhead)
        <line class="barb" x1={x} y1={y} x2={x + across} y2={y + down}/>
      }
    }
  </g>
}
