// How the birds work, and the keys that work the page.
import icons { Icon }
import widgets/dialog { Dialog }
import widgets/shortcuts { Command }
import ./state

type Order = pause | hurry | magnet | next_flock | remove_tricks | experiment | help

const commands: List<Command<Order>> = [
  Command { id: :pause, label: "Pause or play", keys: "p" },
  Command { id: :hurry, label: "Fast forward or play", keys: "f" },
  Command { id: :next_flock, label: "Follow a bird in another flock", keys: "n" },
  Command { id: :magnet, label: "Put the magnet under the followed bird", keys: "m" },
  Command { id: :remove_tricks, label: "Remove the tricks", keys: "r" },
  Command { id: :experiment, label: "New experiment", keys: "e" },
  Command { id: :help, label: "Show this", keys: "?" },
]

var is_open = false
var listener = shortcuts.Listener()

pub fn press(key: KeyEvent) {
  order = @listener.press(key, commands) else return
  match order {
    :pause => state.set_pace(if state.pace == :paused { :normal } else { :paused })
    :hurry => state.set_pace(if state.pace == :fast { :normal } else { :fast })
    :next_flock => state.follow_next_flock()
    :magnet => if state.report is some(report) { state.move_magnet(report.traveler.at()) }
    :remove_tricks => state.remove_tricks()
    :experiment => state.begin_experiment()
    :help => @is_open = true
  }
}

pub view Help() {
  <button class="small help" on.click={@is_open = true}>
    <Icon name={icons.book_open}/>"How it works"
  </button>
  if @is_open {
    <Dialog class="about" aria-label="How it works" on.close={@is_open = false}>
      <div class="row">
        <h2>"How it works"</h2>
        <button class="icon ghost end" aria-label="Close" on.click={@is_open = false}>
          <Icon name={icons.x}/>
        </button>
      </div>
      <Explanation/>
      <p>
        "To use a tool by keyboard, Tab to the map. The arrow keys move a cross, in small steps with Shift, and Enter uses the tool there."
      </p>
      <shortcuts.Sheet commands={commands}/>
    </Dialog>
  }
}

view Explanation() {
  <p>
    "A bird has three ways to find south, and each has its own bad weather. Haze hides "
    <b class="cue-sunset">"the sunset"</b>
    ", cloud hides "
    <b class="cue-stars">"the stars"</b>
    ", and an aurora drowns out "
    <b class="cue-field">"the magnetic field"</b>
    "."
  </p>
  <p>
    "At dusk it checks those that it can sense against one another. It corrects the stars and the field against the sunset, by a little over half of the difference, and trusts a compass less for being the odd one out. "
    "By night it blends its compasses by their trust, and listens to the calls of birds nearby. A correction changes only at dusk, so a false one bends several nights' flights, and less after each honest dusk."
  </p>
  <p>
    "On the dial, a ring marks where a cue really puts south, and the dots from there to the needle are the correction."
  </p>
  <p>
    "Each mile costs one unit of fat, which can only be gained on the ground. A bird has arrived once it lands south of the dashed line, and one that runs out of fat over the sea is lost."
  </p>
  <p>
    "The magnet is a real experiment. In 2004, Cochran, Mouritsen and Wikelski reported that thrushes held in a turned field at sunset flew the wrong way all night, and were back on course on later nights. The rest is a toy."
  </p>
}
