// The pause, which is also where she can read how to find her way.
import widgets/dialog
import ../game
import ../headphones

// A phone may have stopped the sound while the page was hidden.
fn walk_on() {
  headphones.put_on()
  game.resume()
}

// The Escape that opened this may still be held, and its repeats mustn't close it.
pub view Rest() {
  <dialog.Dialog
    class="rest"
    aria-label="Paused"
    on.close={walk_on()}
    on.keydown.escape={if event.repeat { event.prevent_default() }}
  >
    <h2>"You stop to think"</h2>
    <ul>
      <li>"Turn until a sound is even in both ears. It's bright ahead, and dull behind."</li>
      <li>"Count a bell's strokes to find it on the map."</li>
      <li>
        "To take a bearing, face a landmark's sound and press its button, or 1 to 4. "
        "You're somewhere on the line that the map gains."
      </li>
      <li>"Two lines that cross widely fix where you are. A line goes stale after 30 m."</li>
      <li>"The wind never shifts, so it's your compass."</li>
      <li>"Where a sleigh passes, there's a road, and roads are quicker."</li>
      <li>"When you hear a fiddle, follow it."</li>
      <li>"To mark the map, tap it, or move the pencil with I, J, K and L."</li>
      <li>"If you give up, Set out from here lets you practice the part that beat you."</li>
    </ul>
    <div class="row">
      <button class="primary" autofocus on.click={walk_on()}>"Walk on"</button>
      <button on.click={game.give_up()}>"Give up and see where I am"</button>
    </div>
  </dialog.Dialog>
}
