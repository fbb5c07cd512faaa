// The page's shortcut keys. Those that move the map's cross are in map.stet.
import widgets/shortcuts { Command }
import ./director
import ./following
import ./help
import ./playback
import ./state

type Order = pause | fast_forward | magnet | next_flock | feed | remove_tricks | experiment | help

const commands: List<Command<Order>> = [
  Command { id: :pause, label: "Pause or play", keys: "p" },
  Command { id: :fast_forward, label: "Fast forward or play", keys: "f" },
  Command { id: :next_flock, label: "Follow a bird in another flock", keys: "n" },
  Command { id: :feed, label: "Feed the flock", keys: "g" },
  Command { id: :magnet, label: "Put the magnet under the followed bird", keys: "m" },
  Command { id: :remove_tricks, label: "Remove the tricks", keys: "r" },
  Command { id: :experiment, label: "New experiment", keys: "e" },
  Command { id: :help, label: "Show this", keys: "?" },
]

var listener = shortcuts.Listener()

pub fn press(key: KeyEvent) {
  order = @listener.press(key, commands) else return
  match order {
    :pause => playback.set_pace(if playback.pace == :paused { :normal } else { :paused })
    :fast_forward => playback.set_pace(if playback.pace == :fast { :normal } else { :fast })
    :next_flock => following.follow_next_flock()
    :feed => following.feed_flock()
    :magnet => if following.report is some(report) { state.move_magnet(report.traveler.at()) }
    :remove_tricks => state.remove_tricks()
    :experiment => director.begin_experiment()
    :help => help.open()
  }
}

pub view KeyList() { <shortcuts.Sheet commands={commands}/> }
