// The dialog that explains the birds, the experiments and the keys.
import icons { Icon }
import widgets/dialog { Dialog }

var is_open = false

pub fn open() { @is_open = true }

// The children are the list of keys.
pub view Help(children: view()) {
  <button class="small help" on.click={open()}>
    <Icon name={icons.book_open}/>"How it works"
  </button>
  if @is_open {
    <Dialog class="about" aria-label="How it works" on.close={@is_open = false}>
      <div class="row">
        <h2>"How it works"</h2>
        <button class="icon ghost end" aria-label="Close" on.click={@is_open = false}>
          <Icon name={icons.x}/>
        </button>
      </div>
      <Explanation/>
      <Experiments/>
      <p>
        "To use a tool by keyboard, Tab to the map. The arrow keys move a cross, in small steps with Shift, and Enter uses the tool there."
      </p>
      children()
    </Dialog>
  }
}

view Explanation() {
  <p>
    "A bird has three ways to find south, and each has its own bad weather. Haze hides "
    <b class="cue-sunset">"the sunset"</b>
    ", cloud hides "
    <b class="cue-stars">"the stars"</b>
    ", and an aurora drowns out "
    <b class="cue-field">"the magnetic field"</b>
    "."
  </p>
  <p>
    "At dusk it checks those that it can sense against one another. It corrects the stars and the field against the sunset, by a little over half of the difference, and trusts a compass less for being the odd one out. "
    "By night it blends its compasses by their trust, and listens to the calls of birds nearby. A correction changes only at dusk, so a false one bends several nights' flights, and less after each honest dusk."
  </p>
  <p>
    "On the dial, a ring marks where a cue really puts south, and the dots from there to the needle are the correction."
  </p>
  <p>
    "Each mile costs one unit of fat, which can only be gained on the ground. A bird has arrived once it lands south of the dashed line, and one that runs out of fat over the sea is lost."
  </p>
  <p>
    "A lean bird sits the night out. “Feed the flock” is one meal for the followed bird's flock, however far it has scattered. Those on the ground eat until they're full, at 480 units, and still wait for nightfall to leave. It isn't a trick, so an experiment's twins get the meal too, even when no real bird can eat it."
  </p>
  <p>
    "The magnet is a real experiment. In 2004, Cochran, Mouritsen and Wikelski reported that thrushes held in a turned field at sunset flew the wrong way all night, and were back on course on later nights. The rest is a toy."
  </p>
}

view Experiments() {
  <h3>"Run a controlled experiment"</h3>
  <p>
    "“New experiment” pauses on the next morning's flock. Set your tricks, paint any weather, and press Play. “One dusk only” removes the tricks at that flock's first nightfall. Each lesson runs an experiment too, without the pause or that switch."
  </p>
  <p>
    "Each of the flock's 80 birds has a twin: the same bird in the same weather, in a world with no trick from that morning on. Twins are the pale rings with dashed trails. No real bird hears them, and they can't be followed."
  </p>
  <p>
    "Each midnight adds a row to the record. The fliers' headings are added up as arrows of one length. Their mean is the way that the sum points, from true south with west as plus. Their agreement is its length over their number: 100% if they all fly one way, and under 10% too little to have a mean. The bend is the turn from the twins' mean to the birds', with clockwise as plus, so it's what your tricks did."
  </p>
  <p>
    "The plot has a dot for each flier's heading, and an arrow for each mean, which reaches the rim at 100%. It shows the newest night. Press a night's number to hold it there, and again to let go."
  </p>
  <p>
    "An experiment is finished when all 160 journeys have ended, and the miles and days are the means of those that arrived. “End experiment”, a new one or a lesson stops it early. The notebook keeps the newest eight records until the page is reloaded, and “Copy” copies the open one for a spreadsheet."
  </p>
}
