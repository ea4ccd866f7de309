// How she takes a bearing, and what she's told of it.
import widgets/shortcuts { Command }
import ../game
import ../world/village { Place }

const commands: List<Command<Place>> = [
  Command { id: :church, label: "Take a bearing on the church", keys: "1" },
  Command { id: :chapel, label: "Take a bearing on the chapel", keys: "2" },
  Command { id: :school, label: "Take a bearing on the school", keys: "3" },
  Command { id: :mill, label: "Take a bearing on the mill", keys: "4" },
]

var listener = shortcuts.Listener()

pub fn press_key(event: KeyEvent) {
  landmark = @listener.press(event, commands) else return
  if not event.repeat { game.take_bearing(landmark) }
}

// Each report is a new element, so that a screen reader says it even if it's the same as the last.
pub view Report() {
  <p class="report" role="status">
    if game.reports.last() is some(words) { <span key={game.reports.size}>{words}</span> }
  </p>
}
