// How she takes a bearing.
import widgets/shortcuts { Command }
import ../game
import ../world/village { Place }

const commands: List<Command<Place>> = [
  Command { id: :church, label: "Take a bearing on the church", keys: "1" },
  Command { id: :chapel, label: "Take a bearing on the chapel", keys: "2" },
  Command { id: :school, label: "Take a bearing on the school", keys: "3" },
  Command { id: :mill, label: "Take a bearing on the mill", keys: "4" },
]

var listener = shortcuts.Listener()

pub fn press_key(event: KeyEvent) {
  landmark = @listener.press(event, commands) else return
  if not event.repeat { game.take_bearing(landmark) }
}
