// Bells in the Whiteout: cross a snowbound valley by ear.
import ./controls
import ./double_press
import ./game
import ./headphones { Device, RealDevice, Untapped, Wiretap }
import ./views/bearings
import ./views/ending { Ending }
import ./views/landscape { Landscape }
import ./views/title { Title }
import ./views/village_map
import ./views/walk { Walk }

with Device = RealDevice {}, Wiretap = Untapped {}

fn press_key(event: KeyEvent) {
  if game.phase != :walking or event.ctrl or event.meta or event.alt { return }
  if event.key == "Escape" {
    // Otherwise this same press would close the dialog that it opens.
    event.prevent_default()
    if not event.repeat { game.pause() }
  } else {
    controls.press_key(event)
    village_map.press_key(event)
    bearings.press_key(event)
  }
}

view Page() {
  <main
    class="light"
    on.mount={double_press.watch()}
    on.keydown={press_key(event)}
    on.keyup={controls.release_key(event)}
  >
    <Landscape/>
    match game.phase {
      :title => <Title/>
      :walking | :paused => <Walk/>
      :ended => <Ending/>
    }
  </main>
}
