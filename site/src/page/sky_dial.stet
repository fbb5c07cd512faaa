// The dial, on which the viewer can take hold of the sunset and the stars.
import browser
import graphics
import shading { Vec2, vec2 }
import ../draw/dial
import ../rules/angle
import ./finger { Drag, Touchable }
import ./following
import ./playback
import ./screen
import ./state

// Where the dial's sky was taken hold of, and how far the stars were turned then.
data Grip { at: Vec2, stars: Int }

// The place in the dial's sky that's under the pointer, where the horizon has a radius of 1.0.
fn sky_under(event: PointerEvent) -> Vec2 {
  (x, y) = (event.x / max(event.width, 1.0), event.y / max(event.height, 1.0))
  vec2(F32(x) * 2 - 1, F32(y) * 2 - 1) * dial.radius
}

// The degrees clockwise from west, where the sun should set.
fn from_west(at: Vec2) -> Int { (-at.y).atan2(-at.x).to_degrees().round().to_int_clamped() }

// The sun and the western half of the horizon move the sunset, and anywhere else turns the stars.
fn follow(grip: Grip, drag: Drag) {
  to = sky_under(drag.to)
  if drag.holds_knob or (grip.at.length() > 0.85 and grip.at.x < 0.2) {
    state.slide_sunset(from_west(to))
  } else {
    turn = from_west(to) - from_west(grip.at)
    state.turn_stars(angle.to_degrees(angle.degrees(grip.stars + turn)))
  }
}

pub view SkyDial() {
  var canvas: HTMLCanvasElement? = none
  var grip: Grip? = none

  task animate {
    run while screen.has_gpu == true and @canvas is some(target)

    loop {
      _ = await Window.next_frame()
      graphics.resize_to_display(target)
      if following.report is some(report) {
        dial.draw(target, report, state.world.weather, state.tricks, playback.time())
      }
    }
  }

  <figure class="dial">
    <div>
      <Touchable
        knob={(dial.sun_of(state.tricks) / dial.radius + vec2(1, 1)) / 2}
        on.drag={if @grip is some(held) { follow(held, value) }}
        on.lift={@grip = none}
      >
        // The empty handler makes the canvas keep hold of a mouse that's dragged off it.
        <canvas
          id="dial"
          role="img"
          aria-label="The followed bird's sky, with a needle for each compass that it can read. Drag the sun or the stars, or use the sliders below."
          on.mount={@canvas = element}
          on.pointerdown={
            if event.button == 0 {
              @grip = Grip { at: sky_under(event), stars: state.tricks.stars }
            }
          }
          on.pointermove={}
        ></canvas>
      </Touchable>
      <span class="north" aria-hidden="true">"N"</span>
      <span class="south" aria-hidden="true">"S"</span>
    </div>
    <figcaption>
      "One bird's sky. Each needle is a compass's south. Drag the sun or the stars."
    </figcaption>
  </figure>
}
