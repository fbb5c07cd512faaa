// The bird that's being followed: what it's doing, what it has learned and what it has spent.
import ../rules/angle
import ../rules/body { Body, most_fat }
import ../rules/mind
import ../rules/senses { Cue }
import ../world/report { Report }
import ./following
import ./story
import ./words

table title_of(cue: Cue) -> Str {
  :sunset => "Sunset"
  :stars  => "Stars"
  :field  => "Magnetic field"
}

pub view BirdPanel(report: Report) {
  <section class="bird" aria-label="The bird that's being followed">
    <h2>
      "Bird {report.traveler.id + 1} " <small>"fledged on day {report.traveler.flock + 1}"</small>
    </h2>
    <p class="story">{story.tell(report)}</p>
    for cue in Cue.all { <CompassGauge report={report} cue={cue}/> }
    <FatGauge body={report.traveler.bird.body}/>
  </section>
}

// These aren't rows of a data_table, since there are always three, with nothing to sort or filter.
view CompassGauge(report: Report, cue: Cue) {
  compass = report.traveler.bird.mind.compass(cue)
  percent = compass.trust * 100 / mind.full_trust
  correction = angle.to_degrees(compass.correction)

  <div class="gauge cue-{cue.name}" class.unsensed={not report.senses.has(cue)}>
    <strong>{title_of(cue)}</strong>
    <span>{story.availability(report, cue)}</span>
    <Bar percent={percent}/>
    <span>"trust {percent}%"</span>
    <span class.large={correction.abs() >= 20}>
      if cue == :sunset { "never corrected" } else { "correction {words.signed(correction)}" }
    </span>
  </div>
}

view FatGauge(body: Body) {
  <div class="gauge fat">
    <strong>"Fat"</strong>
    <button class="small" disabled={not following.can_feed} on.click={following.feed_flock()}>
      "Feed the flock"
    </button>
    <span>{body.fat.with_noun("unit", "units")}</span>
    <Bar percent={body.fat * 100 / most_fat}/>
    <span>"{body.fat_gained.with_commas()} gained"</span>
    <span>"{body.miles_flown.with_commas()} miles flown"</span>
  </div>
}

// The figure is always written beside it, so a screen reader needn't hear of the bar.
view Bar(percent: Int) {
  <div class="bar" aria-hidden="true"><div style.width="{percent}%"></div></div>
}
