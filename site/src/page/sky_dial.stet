// The dial, on which the viewer can take hold of the sunset and the stars.
import browser
import graphics
import shading { Vec2, vec2 }
import ../draw/dial
import ../rules/angle
import ./finger { Finger }
import ./following
import ./playback
import ./screen
import ./state

// The stars keep the `offset` in degrees that they had from the pointer when they were grabbed.
type Grip = sunset | stars(offset: Int)

fn place_of(event: PointerEvent) -> Vec2 {
  (x, y) = (event.x / max(event.width, 1.0), event.y / max(event.height, 1.0))
  vec2(F32(x) * 2 - 1, F32(y) * 2 - 1) * dial.radius
}

// The degrees clockwise from west, where the sun should set.
fn from_west(at: Vec2) -> Int { (-at.y).atan2(-at.x).to_degrees().round().to_int_clamped() }

// The western half of the horizon moves the sunset, and anywhere else turns the stars.
fn grip_at(at: Vec2) -> Grip {
  if at.length() > 0.85 and at.x < 0.2 {
    :sunset
  } else {
    :stars(state.tricks.stars - from_west(at))
  }
}

// A finger is on the sun if it's within this many pixels of the sun's middle.
const sun_reach: F32 = 24

fn is_on_sun(event: PointerEvent) -> Bool {
  pixels_per_unit = F32(event.width) / (2 * dial.radius)
  (place_of(event) - dial.sun_of(state.tricks)).length() * pixels_per_unit <= sun_reach
}

fn drag(grip: Grip, at: Vec2) {
  match grip {
    :sunset => state.slide_sunset(from_west(at))
    :stars(offset) => state.turn_stars(angle.to_degrees(angle.degrees(from_west(at) + offset)))
  }
}

pub view SkyDial() {
  var canvas: HTMLCanvasElement? = none
  var grip: Grip? = none
  var finger = Finger()
  var is_pressed_on_sun = false

  fn follow(event: PointerEvent) {
    if @grip is some(held) { drag(held, place_of(event)) }
  }

  task animate {
    run while screen.has_gpu == true and @canvas is some(target)

    loop {
      _ = await Window.next_frame()
      graphics.resize_to_display(target)
      if following.report is some(report) {
        dial.draw(target, report, state.world.weather, state.tricks, playback.time())
      }
    }
  }

  <figure class="dial">
    <div>
      <canvas
        id="dial"
        role="img"
        aria-label="The followed bird's sky, with a needle for each compass that it can read. Drag the sun or the stars, or use the sliders below."
        on.mount={@canvas = element}
        on.pointerdown={
          @finger.press(event)
          @is_pressed_on_sun = is_on_sun(event)
          if event.button == 0 { @grip = grip_at(place_of(event)) }
        }
        on.pointermove={
          @finger.move(event)
          if not @finger.is_held_back() { follow(event) }
        }
        on.pointerup={
          if @finger.has_nudged(event) { follow(event) }
          @grip = none
        }
        on.pointercancel={
          @finger.cancel()
          @grip = none
        }
        on.touchstart={
          @finger.touch(event.handle, is_on_handle: @is_pressed_on_sun)
          if @is_pressed_on_sun and @grip is not none { @grip = :sunset }
        }
        on.touchend={@finger.leave(event.handle)}
        on.touchcancel={@finger.leave(event.handle)}
      ></canvas>
      <span class="north" aria-hidden="true">"N"</span>
      <span class="south" aria-hidden="true">"S"</span>
    </div>
    <figcaption>
      "One bird's sky. Each needle is a compass's south. Drag the sun or the stars."
    </figcaption>
  </figure>
}
