// A press that starts or resumes a walk leaves the map or a landmark's button under the pointer.
// This stops the second half of a double press before any of the walk's controls can hear it.
// Stet has its own guard against that, but it doesn't stop what acts as soon as it's pressed.
import browser
import ./game
import ./world/vector { Vector, at }

// A second press is this soon after the first, and within so many pixels of it.
const longest_gap = 500ms
const farthest = 30.0

// Where a click or a tap has just been, outside a walk. If she's walking now, that began it.
var first: Vector? = none

// This lasts until the press's click, which can come long after the half second is up.
var is_ignoring = false

action remember(spot: Vector) {
  restart if running

  @first = spot
  await sleep(longest_gap)
  @first = none
}

fn spot_of(event: MouseEvent) -> Vector { at(event.client_x, event.client_y) }

fn stop_if_ignoring(event: MouseEvent) {
  if not @is_ignoring { return }
  event.stop_propagation()
  event.prevent_default()
}

fn begin(event: MouseEvent) {
  is_near = @first is some(first) and first.distance_to(spot_of(event)) <= farthest
  @is_ignoring = is_near and game.phase == :walking
  stop_if_ignoring(event)
}

fn click(event: MouseEvent) {
  is_by_key = event.detail == 0
  if is_by_key { return }
  if game.phase != :walking { remember(spot_of(event)) }
  stop_if_ignoring(event)
  @is_ignoring = false
}

pub fn watch() {
  window.on_pointerdown(event => begin(event), capture: true)
  window.on_click(event => click(event), capture: true)

  // This is what moves the focus.
  window.on_mousedown(event => stop_if_ignoring(event), capture: true)
}
