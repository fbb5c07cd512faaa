// The controls for the three tricks.
import browser
import icons { Icon }
import ../rules/senses { Cue }
import ../world/tricks { Tricks, farthest_slide }
import ./finger { Finger, Touchable }
import ./state
import ./words

// The label has this for the pointer, and the switch inside it for the keyboard's focus.
const weather_tip = "Turn it off to clear the sky"

pub view TricksPanel() {
  <section class="tricks" aria-label="Tricks">
    <Slider
      cue={:sunset}
      label="Slide the sunset"
      degrees={state.tricks.sunset}
      most={farthest_slide}
      on.turn={state.slide_sunset(value)}
    />
    <Slider
      cue={:stars}
      label="Rotate the stars"
      degrees={state.tricks.stars}
      most={180}
      on.turn={state.turn_stars(value)}
    />
    <Slider
      cue={:field}
      label="Turn the magnet"
      degrees={state.magnet_turn}
      most={180}
      on.turn={state.turn_magnet(value)}
    />
    <div class="row">
      <button class="small" disabled={state.tricks == Tricks {}} on.click={state.remove_tricks()}>
        <Icon name={icons.undo_2}/>
        "Remove tricks"
      </button>
      <label class="end" data-tip={weather_tip}>
        <input
          type="checkbox"
          role="switch"
          data-tip={weather_tip}
          checked={state.world.weather.is_changeable}
          on.change={state.set_changeable_weather(checked)}
        />
        "Weather"
      </label>
    </div>
  </section>
}

view Slider(cue: Cue, label: Str, degrees: Int, most: Int, on.turn: Int) {
  var finger = Finger()

  // A browser moves the thumb as soon as a finger lands, so that's undone until the finger is sure.
  fn slide(to: Int, handle: EventHandle) {
    if not @finger.holds_back(to) { return on.turn(to) }
    input = browser.event_of(handle)?.target?.as<HTMLInputElement>() else panic("it's a slider")
    input.value = "{degrees}"
  }

  <div class="slider cue-{cue.name}">
    <span aria-hidden="true">{label}</span>
    <span class="number" aria-hidden="true">{words.signed(degrees)}</span>
    <Touchable finger={edit @finger} on.catch_up={on.turn(value)}>
      <input
        type="range"
        aria-label={label}
        min={-most}
        max={most}
        value={degrees}
        on.input={slide(value, event.handle)}
      />
    </Touchable>
  </div>
}
