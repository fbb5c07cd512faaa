// The controls that start and end an experiment.
import ./state

// The label has this for the pointer, and the switch inside it for the keyboard's focus.
const one_dusk_tip = "Removes your tricks at the new flock's first nightfall"

pub view ExperimentPanel() {
  <section class="experiment" aria-label="Experiment">
    <button class="small" on.click={state.begin_experiment()}>"New experiment"</button>
    <button class="small" disabled={not state.is_experimenting} on.click={state.end_experiment()}>
      "End experiment"
    </button>
    <label data-tip={one_dusk_tip}>
      <input
        type="checkbox"
        role="switch"
        data-tip={one_dusk_tip}
        checked={state.is_one_dusk_only}
        on.change={state.set_one_dusk_only(checked)}
      />
      "One dusk only"
    </label>
  </section>
}
