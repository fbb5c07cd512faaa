// The controls that start and end an experiment, and the notebook of their records.
import ./figures
import ./state

// The label has this for the pointer, and the switch inside it for the keyboard's focus.
const one_dusk_tip = "Removes your tricks at the new flock's first nightfall"

pub view ExperimentPanel() {
  <section class="experiment" aria-label="Experiment">
    <button class="small" on.click={state.begin_experiment()}>"New experiment"</button>
    <button class="small" disabled={not state.is_experimenting} on.click={state.end_experiment()}>
      "End experiment"
    </button>
    <label data-tip={one_dusk_tip}>
      <input
        type="checkbox"
        role="switch"
        data-tip={one_dusk_tip}
        checked={state.is_one_dusk_only}
        on.change={state.set_one_dusk_only(checked)}
      />
      "One dusk only"
    </label>
    <RecordPicker/>
  </section>
}

view RecordPicker() {
  live records = state.notebook.records().reversed()
  live chosen = @records.first_where(record => record.day == state.shown_record?.day)?.day

  <label class="notebook">
    <span>"Notebook"</span>
    <select disabled={@records.is_empty()} value={@chosen} on.change={state.open_record(value)}>
      if @chosen is none {
        <option value="">
          if @records.is_empty() { "No records yet" } else { "Open a record" }
        </option>
      }
      for record in @records key record.day {
        <option value="{record.day}">
          "{figures.name_of(record)}, {figures.status_of(record.status)}"
        </option>
      }
    </select>
  </label>
}
