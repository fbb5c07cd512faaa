// Says in a sentence what one bird is doing, and why.
import ../rules/angle { Angle, degree }
import ../rules/bird
import ../rules/senses { Cue }
import ../world/report { Report }
import ../world/stops

// Any bird misreads a cue by a few degrees, and that isn't worth a mention.
const noticeable = 15 * degree

// Honest dusks leave a few degrees of correction too. Any more bends a fan, if only a little.
const noticeable_bias = 10 * degree

pub table name_of(cue: Cue) -> Str {
  :sunset => "the sunset"
  :stars  => "the stars"
  :field  => "the field"
}

// Whether a cue can be sensed, and if not, why.
pub fn availability(report: Report, cue: Cue) -> Str {
  if report.senses.has(cue) { return "sensed" }
  match cue {
    :sunset => if report.conditions.phase == :dusk { "hidden by haze" } else { "only at dusk" }
    :stars if report.conditions.phase is :day | :dawn => "not out"
    :stars => "hidden by cloud"
    :field => "lost in an aurora"
  }
}

pub fn tell(report: Report) -> Text {
  traveler = report.traveler
  if traveler.bird.seeks_land(report.conditions.phase) { return "Looking for somewhere to land." }
  if traveler.is_flying() { return in_flight(report) }

  (place, leave) = if stops.near(traveler.at()) is some(stop) {
    ("near {stop.name}", "leave {stop.name}")
  } else {
    ("far from any named stop", "leave")
  }

  match report.conditions.phase {
    :day if traveler.bird.would_eat() => "Feeding {place}."
    :dawn | :day => "Resting {place}."
    :dusk => at_dusk(report)
    :night if traveler.bird.body.fat < bird.fat_to_depart => "Too lean to fly. Waiting {place}."
    :night => "Waiting to {leave}."
  }
}

fn in_flight(report: Report) -> Text {
  south = report.south() else return "With no cue to go by, it follows calls or holds its course."
  if is_noticeable(south) { far_off(report, south) } else { nearly_south(report) }
}

// Of the needles that pull south the way that it's out, the one that's most wrong is to blame.
fn far_off(report: Report, south: Angle) -> Text {
  worst = worst_cue(report, cue => {
    needle = report.needle(cue) else panic("it's sensed")
    (pulls_out(needle, south), size_of(needle))
  })

  (name, off) = (name_of(worst), off_south(south))
  match cause_of(report, worst) {
    :trick => "Misled by a trick on {name}, it puts south {off}."
    :correction_alone => "The cues are true, but a false correction puts its south {off}."
    :correction => "A false correction to {name} puts its south {off}."
  }
}

// On a second night, a misreading can hide what's left of a bend. So this blames the needle with
// the largest bias, and gives no figure.
fn nearly_south(report: Report) -> Text {
  worst = worst_cue(report, cue => size_of(bias(report, cue)))
  pull = bias(report, worst)
  if size_of(pull) < noticeable_bias {
    return "Flying south by {sensed_cues(report).map(name_of).join(" and ")}."
  }

  (name, side) = (name_of(worst), side_of(pull))
  match cause_of(report, worst) {
    :trick => "A trick on {name} pulls it {side}."
    :correction_alone => "The cues are true, but a false correction to {name} pulls it {side}."
    :correction => "A false correction to {name} pulls it {side}."
  }
}

fn sensed_cues(report: Report) -> List<Cue> { Cue.all.filter(cue => report.senses.has(cue)) }

fn worst_cue<K: Ordered>(report: Report, badness: fn(Cue) -> K) -> Cue {
  sensed_cues(report).max_by(cue => badness(cue)) else panic("a bird with a south senses some cue")
}

// A correction is alone if no cue that the bird senses is turned at all.
type Cause = trick | correction_alone | correction

// A needle's error is put down to its trick or its correction, whichever is larger.
fn cause_of(report: Report, cue: Cue) -> Cause {
  correction = report.traveler.bird.mind.compass(cue).correction
  if size_of(report.turned.reading(cue)) > size_of(correction) { return :trick }
  are_true = sensed_cues(report).all(sensed => report.turned.reading(sensed) == 0)
  if are_true { :correction_alone } else { :correction }
}

// A needle is measured by way of the bird's south, since one that's just past north can pull it on
// round from the other side.
fn pulls_out(needle: Angle, south: Angle) -> Bool {
  (south + angle.turn(south, needle)) * south > 0
}

// How wrong a needle would be if the bird read its cue perfectly.
fn bias(report: Report, cue: Cue) -> Angle {
  angle.wrap(report.turned.reading(cue) + report.traveler.bird.mind.compass(cue).correction)
}

fn at_dusk(report: Report) -> Text {
  mind = report.traveler.bird.mind
  if sensed_cues(report).size < 2 {
    return "It can't sense two cues to compare, so it keeps its corrections."
  }

  pupils = Cue.all.filter(cue => {
    mind.teacher_of(cue, report.senses) is some(teacher)
      and not mind.agree(cue, teacher, report.senses)
  })

  if pupils.first() is some(pupil) and mind.teacher_of(pupil, report.senses) is some(teacher) {
    return "Correcting {pupils.map(name_of).join(" and ")} against {name_of(teacher)}."
  }

  south = report.south() else panic("it senses two cues")
  if is_noticeable(south) {
    "Its compasses agree, but on a south {off_south(south)}."
  } else {
    "Its compasses agree."
  }
}

fn size_of(error: Angle) -> Int { angle.gap(0, error) }

fn is_noticeable(error: Angle) -> Bool { size_of(error) >= noticeable }

fn side_of(error: Angle) -> Str {
  if error > 0 { "west" } else { "east" }
}

fn off_south(error: Angle) -> Text { "{angle.to_degrees(error).abs()}° too far {side_of(error)}" }
