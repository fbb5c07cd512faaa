// A record in words and figures, for its two tables and for a spreadsheet.
import ../world/migration
import ../world/record { Outcomes, Record, Row }
import ../world/stops
import ../world/tricks { Magnet, Tricks }
import ./words

pub fn name_of(record: Record) -> Text {
  "Day {record.day + 1} at {migration.nest_on(record.day).name}"
}

pub table status_of(status: record.Status) -> Str {
  :running  => "running"
  :finished => "finished"
  :stopped  => "stopped early"
}

// A figure that's none is shown as a dash.
pub type Figure = whole(Int?) | turn(Int?) | percent(Int?) | tenths(Int?) | text(Text)

pub fn Figure.shown(self) -> Text {
  match self {
    :whole(some(count)) => "{count}"
    :turn(some(degrees)) => words.signed(degrees)
    :percent(some(percent)) => "{percent}%"
    :tenths(some(tenths)) => "{tenths / 10}.{tenths % 10}"
    :text(text) => text
    else => "–"
  }
}

// A spreadsheet takes "−27°" for text, so it gets a plain number, with the unit in the heading.
fn Figure.plain(self) -> Text {
  if self is :turn(some(number)) | :percent(some(number)) { "{number}" } else { @shown() }
}

// The columns of the table of nights.
pub table Measure | heading: Str         | unit: Str {
  night           | "Night"              | ""
  birds_flying    | "Birds flying"       | ""
  birds_mean      | "Birds' mean"        | " (°)"
  birds_agreement | "Birds' agreement"   | " (%)"
  twins_flying    | "Twins flying"       | ""
  twins_mean      | "Twins' mean"        | " (°)"
  twins_agreement | "Twins' agreement"   | " (%)"
  bend            | "Bend"               | " (°)"
  at_dusk         | "Tricks at dusk"     | ""
  at_midnight     | "Tricks at midnight" | ""
}

// Nights are counted from 1.
pub fn Measure.of(self, night: Int, row: Row) -> Figure {
  match self {
    :night => :whole(night)
    :birds_flying => :whole(row.birds.headings.size)
    :birds_mean => :turn(row.birds.mean())
    :birds_agreement => :percent(row.birds.agreement())
    :twins_flying => :whole(row.twins.headings.size)
    :twins_mean => :turn(row.twins.mean())
    :twins_agreement => :percent(row.twins.agreement())
    :bend => :turn(row.bend())
    :at_dusk => :text(describe(row.at_dusk))
    :at_midnight => :text(describe(row.at_midnight))
  }
}

// The rows of the table of outcomes.
pub table Outcome | heading: Str {
  on_the_way      | "On the way"
  arrived         | "Arrived"
  stayed          | "Gave up"
  drowned         | "Lost at sea"
  miles           | "Miles to arrive"
  days            | "Days to arrive"
}

pub fn Outcome.of(self, outcomes: Outcomes) -> Figure {
  match self {
    :on_the_way => :whole(outcomes.on_the_way)
    :arrived => :whole(outcomes.arrived)
    :stayed => :whole(outcomes.stayed)
    :drowned => :whole(outcomes.drowned)
    :miles => :whole(outcomes.mean_miles())
    :days => :tenths(outcomes.mean_tenths_of_days())
  }
}

// Lines of cells, with tabs between them. data_table's clipboard_text would quote the figures.
pub fn for_spreadsheet(record: Record) -> Text {
  var lines: List<List<Text>> = [Measure.all.map(measure => "{measure.heading}{measure.unit}")]
  for k, row in record.rows {
    lines.push(Measure.all.map(measure => measure.of(k + 1, row).plain()))
  }

  lines.push([])
  lines.push(["Outcome ({name_of(record)}, {status_of(record.status)})", "Birds", "Twins"])
  for outcome in Outcome.all {
    lines.push([
      outcome.heading,
      outcome.of(record.birds).plain(),
      outcome.of(record.twins).plain(),
    ])
  }

  lines.map(cells => "{cells.join("\t")}\n").join("")
}

fn describe(tricks: Tricks) -> Text {
  var parts = List<Text>()
  if tricks.sunset != 0 { parts.push("sunset {words.signed(tricks.sunset)}") }
  if tricks.stars != 0 { parts.push("stars {words.signed(tricks.stars)}") }
  if tricks.magnet is some(magnet) {
    parts.push("magnet {words.signed(magnet.turn)} {whereabouts(magnet)}")
  }

  if parts.is_empty() { "none" } else { parts.join(", ") }
}

fn whereabouts(magnet: Magnet) -> Text {
  stop = stops.nearest(magnet.at)
  miles = (stop.at - magnet.at).length()
  if miles <= stops.radius { return "at {stop.name}" }
  "({miles.round().to_int_clamped()} miles from {stop.name})"
}
