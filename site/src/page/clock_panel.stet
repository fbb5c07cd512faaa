// The time of day, and the buttons that set its pace.
import icons { Icon }
import ../rules/senses { Phase }
import ../world/clock
import ./playback { Pace }
import ./state

fn name_of(phase: Phase) -> Str {
  if phase == :day { "daylight" } else { phase.name }
}

table doings(phase: Phase) -> Str {
  :day   => "Birds are feeding. Set up a trick now."
  :dusk  => "Birds are comparing their compasses."
  :night => "Birds are flying by what they learned."
  :dawn  => "Birds are looking for somewhere to land."
}

table icon_of(pace: Pace) -> icons.Drawing {
  :paused => icons.pause
  :normal => icons.play
  :fast   => icons.fast_forward
}

pub view ClockPanel() {
  live phase = clock.phase_of(state.world.tick)
  live percent = F64(clock.time_of_day(state.world.tick)) * 100.0 / clock.ticks_per_day

  <section class="clock" aria-label="Time">
    <div class="row">
      <h2>"Day {clock.day_of(state.world.tick) + 1}, {name_of(@phase)}"</h2>
      <div class="segmented end" role="group" aria-label="Pace">
        for pace in Pace.all {
          <button
            class="icon small"
            aria-label={pace.label}
            aria-pressed={playback.pace == pace}
            data-tip={pace.label}
            on.click={playback.set_pace(pace)}
          >
            <Icon name={icon_of(pace)}/>
          </button>
        }
      </div>
    </div>
    <div class="hours"><div class="now" style.left="{@percent}%"></div></div>
    <p>{doings(@phase)}</p>
  </section>
}
