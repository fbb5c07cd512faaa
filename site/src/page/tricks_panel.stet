// The controls for the three tricks.
import browser
import icons { Icon }
import ../rules/senses { Cue }
import ../world/tricks { Tricks, farthest_slide }
import ./finger { Finger }
import ./state
import ./words

// The label has this for the pointer, and the switch inside it for the keyboard's focus.
const weather_tip = "Turn it off to clear the sky"

pub view TricksPanel() {
  <section class="tricks" aria-label="Tricks">
    <Slider
      cue={:sunset}
      label="Slide the sunset"
      degrees={state.tricks.sunset}
      most={farthest_slide}
      on.turn={state.slide_sunset(value)}
    />
    <Slider
      cue={:stars}
      label="Rotate the stars"
      degrees={state.tricks.stars}
      most={180}
      on.turn={state.turn_stars(value)}
    />
    <Slider
      cue={:field}
      label="Turn the magnet"
      degrees={state.magnet_turn}
      most={180}
      on.turn={state.turn_magnet(value)}
    />
    <div class="row">
      <button class="small" disabled={state.tricks == Tricks {}} on.click={state.remove_tricks()}>
        <Icon name={icons.undo_2}/>
        "Remove tricks"
      </button>
      <label class="end" data-tip={weather_tip}>
        <input
          type="checkbox"
          role="switch"
          data-tip={weather_tip}
          checked={state.world.weather.is_changeable}
          on.change={state.set_changeable_weather(checked)}
        />
        "Weather"
      </label>
    </div>
  </section>
}

view Slider(cue: Cue, label: Str, degrees: Int, most: Int, on.turn: Int) {
  var finger = Finger()
  var held_back: Int? = none

  // A browser moves the thumb as soon as a finger lands, so that's undone until the finger is sure.
  fn slide(to: Int, handle: EventHandle) {
    if not @finger.is_held_back() { return on.turn(to) }
    @held_back = to
    input = browser.event_of(handle)?.target?.as<HTMLInputElement>() else panic("it's a slider")
    input.value = "{degrees}"
  }

  fn catch_up() {
    if @held_back.take() is some(to) { on.turn(to) }
  }

  <div class="slider cue-{cue.name}">
    <span aria-hidden="true">{label}</span>
    <span class="number" aria-hidden="true">{words.signed(degrees)}</span>
    <input
      type="range"
      aria-label={label}
      min={-most}
      max={most}
      value={degrees}
      on.input={slide(value, event.handle)}
      on.pointerdown={
        @finger.press(event)
        @held_back = none
      }
      on.pointermove={if @finger.move(event) { catch_up() }}
      on.pointerup={if @finger.has_tapped(event) or @finger.has_nudged(event) { catch_up() }}
      on.pointercancel={@finger.cancel()}
      on.touchstart={@finger.touch(event.handle)}
      on.touchend={@finger.leave(event.handle)}
      on.touchcancel={@finger.leave(event.handle)}
    />
  </div>
}
