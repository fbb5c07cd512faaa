// What has become of all the birds so far.
import ./state

pub view TallyPanel() {
  live tally = state.world.tally

  <dl class="tally" aria-label="All the birds so far">
    <Count label="On the way" count={state.world.travelers.size}/>
    <Count label="Arrived" count={@tally.arrived}/>
    <Count label="Gave up" count={@tally.stayed}/>
    <Count label="Lost at sea" count={@tally.drowned}/>
  </dl>
}

view Count(label: Str, count: Int) {
  <div><dt>{label}</dt><dd class="number">{count.with_commas()}</dd></div>
}
