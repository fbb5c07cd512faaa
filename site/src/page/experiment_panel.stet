// The controls that start and end an experiment, and the notebook of their records.
import icons { Icon }
import widgets/menus
import ./director
import ./figures
import ./open_record
import ./state

// The label has this for the pointer, and the switch inside it for the keyboard's focus.
const one_dusk_tip = "Removes your tricks at the new flock's first nightfall"

pub view ExperimentPanel() {
  <section class="experiment" aria-label="Experiment">
    <button class="small" on.click={director.begin_experiment()}>"New experiment"</button>
    <button
      class="small"
      disabled={not director.is_experimenting}
      on.click={director.end_experiment()}
    >
      "End experiment"
    </button>
    <label data-tip={one_dusk_tip}>
      <input
        type="checkbox"
        role="switch"
        data-tip={one_dusk_tip}
        checked={director.is_one_dusk_only}
        on.change={director.set_one_dusk_only(checked)}
      />
      "One dusk only"
    </label>
    <RecordPicker/>
  </section>
}

// It's a menu, since a select would keep the page's keys to itself while it had the focus, and
// eight names don't fit in a row of tabs.
view RecordPicker() {
  live records = state.notebook.records().reversed()

  <menus.Menu
    class="small notebook"
    popup_label="Notebook"
    popup_class="records"
    disabled={@records.is_empty()}
  >
    view label() {
      <Icon name={icons.notebook_text}/>
      if @records.is_empty() {
        "The notebook is empty"
      } else {
        "Notebook: {@records.size.with_noun("record", "records")}"
      }
    }
    for record in @records key record.day {
      <menus.RadioItem
        checked={record.day == open_record.shown?.day}
        on.click={open_record.open(record.day)}
      >
        "{figures.name_of(record)}, {figures.status_of(record.status)}"
      </menus.RadioItem>
    }
  </menus.Menu>
}
