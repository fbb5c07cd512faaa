// The record that's open: its nights, and what became of the birds and their twins.
import fields
import icons { Icon }
import extra/data_table
import widgets/toasts
import ../world/record { Record, Row }
import ./figures { Measure, Outcome }
import ./open_record
import ./plot { Plot }

action copy_record(record: Record) {
  skip if running

  if await Clipboard.write(figures.for_spreadsheet(record)) {
    toasts.show("Copied. Paste it into a spreadsheet.")
  } else {
    toasts.show("This browser wouldn't copy the record.", kind: :error)
  }
}

// Its size is fixed, and not set by extra/panes, since the whole land is drawn again whenever the
// map changes size.
pub view RecordPanel(record: Record) {
  // The plot follows the newest night unless one is picked.
  var picked: Int? = none
  live plotted = @picked else record.rows.size

  <section class="record" aria-label="The open record">
    <div class="row">
      <h2>"{figures.name_of(record)} " <small>{figures.status_of(record.status)}</small></h2>
      <button class="small end" on.click={copy_record(record)}>
        <Icon name={icons.clipboard_copy}/>"Copy"
      </button>
      <button class="icon ghost small" aria-label="Close the record" on.click={open_record.close()}>
        <Icon name={icons.x}/>
      </button>
    </div>
    <figure class="plot">
      <Plot row={record.rows.get(@plotted - 1)}/>
      <figcaption>
        if @plotted > 0 { <span>"Night {@plotted}"</span> }
        <span class="birds">"birds"</span>
        <span class="twins">"twins"</span>
      </figcaption>
    </figure>
    <Nights rows={record.rows} picked={edit @picked}/>
    <Outcomes record={record}/>
  </section>
}

data Night { number: Int, cells: List<Text> }
Night is fields.Fields

const night_columns: List<data_table.Column> = Measure.all.map(
  measure => data_table.column(
    measure.name,
    measure.heading,
    numeric: measure is not :night | :at_dusk | :at_midnight,
    has_data: false,
  )
)

// The newest is at the top, where it's in view however many there are. On a phone, style.css makes
// the cards, since data_table's own wouldn't have the birds' figures right over their twins'.
view Nights(rows: List<Row>, edit picked: Int?) {
  live nights = List
    .filled_by(rows.size, k => Night {
      number: k + 1,
      cells: Measure.all.map(measure => measure.of(k + 1, rows[k]).shown()),
    })
    .reversed()
  live table = data_table.table(@nights, night => "{night.number}", night_columns)

  <data_table.Table
    class="nights"
    table={@table}
    label="Nights"
    cards={false}
    empty="The first row comes at midnight."
  >
    view cell(night, field) {
      measure = Measure.from_name(field) else return
      if measure == :night {
        <button
          class="small"
          data-heading={measure.heading}
          aria-label="Plot night {night.number}"
          aria-pressed={@picked == night.number}
          on.click={@picked = if @picked == night.number { none } else { night.number }}
        >
          "{night.number}"
        </button>
      } else {
        <span data-heading={measure.heading}>{night.cells[Int(measure)]}</span>
      }
    }
  </data_table.Table>
}

data Line { outcome: Text, birds: Text, twins: Text }
Line is fields.Fields

const outcome_columns: List<data_table.Column> = [
  data_table.column("outcome", "Outcome", sortable: false),
  data_table.column("birds", "Birds", sortable: false, numeric: true),
  data_table.column("twins", "Twins", sortable: false, numeric: true),
]

view Outcomes(record: Record) {
  live lines = Outcome.all.map(outcome => Line {
    outcome: outcome.heading,
    birds: outcome.of(record.birds).shown(),
    twins: outcome.of(record.twins).shown(),
  })

  live table = data_table.table(@lines, line => line.outcome, outcome_columns)

  <data_table.Table class="outcomes" table={@table} label="Outcomes" cards={false}/>
}
