// Which of the notebook's records is open.
import ../world/record { Record }
import ./state

var open_day: Int? = none

// A new experiment's record is open before it has the row that puts it in the notebook.
pub live shown: Record? = if state.notebook.latest?.record.day == @open_day {
  state.notebook.latest?.record
} else {
  state.notebook.records().first_where(record => record.day == @open_day)
}

pub fn open(day: Int) { @open_day = day }

pub fn close() { @open_day = none }
