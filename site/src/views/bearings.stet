// How she takes a bearing, and what she's told of it.
import widgets/shortcuts { Command }
import ../game
import ../world/village { Place }
import ./drawing { Emblem }
import ./sound_ring

const commands: List<Command<Place>> = [
  Command { id: :church, label: "Take a bearing on the church", keys: "1" },
  Command { id: :chapel, label: "Take a bearing on the chapel", keys: "2" },
  Command { id: :school, label: "Take a bearing on the school", keys: "3" },
  Command { id: :mill, label: "Take a bearing on the mill", keys: "4" },
]

var listener = shortcuts.Listener()

pub fn press_key(event: KeyEvent) {
  landmark = @listener.press(event, commands) else return
  if not event.repeat { game.take_bearing(landmark) }
}

pub view Buttons() {
  <div
    class="landmarks"
    class.beside-ring={sound_ring.is_shown}
    role="group"
    aria-label="Take a bearing"
  >
    for command in commands key command.id { <Button command={command}/> }
  </div>
}

// It acts as it's pressed, since a finger makes no click while another is holding Walk. A key or a
// screen reader may click it without pressing it.
view Button(command: Command<Place>) {
  var was_pressed = false

  fn press() {
    @was_pressed = true
    game.take_bearing(command.id)
  }

  fn click(is_by_pointer: Bool) {
    if not (is_by_pointer and @was_pressed) { game.take_bearing(command.id) }
    @was_pressed = false
  }

  <button
    class="plain"
    aria-label={command.label}
    aria-keyshortcuts={command.keys}
    on.pointerdown={if event.button == 0 { press() }}
    on.click={click(event.click_count > 0)}
    on.keydown.enter={if event.repeat { event.prevent_default() }}
    on.contextmenu.prevent={}
  >
    <small>{command.keys}</small>
    <svg viewBox="-26 -38 52 52" aria-hidden="true"><Emblem voice={command.id.voice}/></svg>
    {command.id.voice.title}
  </button>
}

// Each report is a new element, so that a screen reader says it even if it's the same as the last.
pub view Report() {
  <p class="report" role="status">
    if game.report is some(report) { <span key={report.number}>{report.words}</span> }
  </p>
}
