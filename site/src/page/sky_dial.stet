// The dial, on which the viewer can take hold of the sunset and the stars.
import browser
import graphics
import shading { Vec2, vec2 }
import ../draw/dial
import ../rules/angle
import ./screen
import ./state

// The stars keep the `offset` in degrees that they had from the pointer when they were grabbed.
type Grip = sunset | stars(offset: Int)

fn place_of(event: PointerEvent) -> Vec2 {
  (x, y) = (event.x / max(event.width, 1.0), event.y / max(event.height, 1.0))
  vec2(F32(x) * 2 - 1, F32(y) * 2 - 1) * dial.radius
}

// The degrees clockwise from west, where the sun should set.
fn from_west(at: Vec2) -> Int { (-at.y).atan2(-at.x).to_degrees().round().to_int_clamped() }

// The western half of the horizon moves the sunset, and anywhere else turns the stars.
fn grip_at(at: Vec2) -> Grip {
  if at.length() > 0.85 and at.x < 0.2 {
    :sunset
  } else {
    :stars(state.tricks.stars - from_west(at))
  }
}

fn drag(grip: Grip, at: Vec2) {
  match grip {
    :sunset => state.slide_sunset(from_west(at))
    :stars(offset) => state.turn_stars(angle.to_degrees(angle.degrees(from_west(at) + offset)))
  }
}

pub view SkyDial() {
  var canvas: HTMLCanvasElement? = none
  var grip: Grip? = none

  task animate {
    run while screen.has_gpu == true and @canvas is some(target)

    loop {
      _ = await Window.next_frame()
      graphics.resize_to_display(target)
      if state.report is some(report) {
        dial.draw(target, report, state.world.weather, state.tricks, state.time())
      }
    }
  }

  <figure class="dial">
    <div>
      <canvas
        id="dial"
        role="img"
        aria-label="The followed bird's sky, with a needle for each compass that it can read. Drag the sun or the stars, or use the sliders below."
        on.mount={@canvas = element}
        on.pointerdown={if event.button == 0 { @grip = grip_at(place_of(event)) }}
        on.pointermove={if @grip is some(held) { drag(held, place_of(event)) }}
        on.pointerup={@grip = none}
        on.pointercancel={@grip = none}
      ></canvas>
      <span class="north" aria-hidden="true">"N"</span>
      <span class="south" aria-hidden="true">"S"</span>
    </div>
    <figcaption>
      "One bird's sky. Each needle is a compass's south. Drag the sun or the stars."
    </figcaption>
  </figure>
}
