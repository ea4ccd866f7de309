// The keys and buttons that are being held, and what they add up to.
import ./world/journey { Intent }

pub type Control = forward | back | left | right

// Several things can hold one control, and it's held until they've all let go.
type Grip = key(Text) | button(Control)

var held = Map<Grip, Control>()

pub live intent = Intent { walk: push(:forward) - push(:back), turn: push(:right) - push(:left) }

// These go by a key's place on the keyboard, whatever letter is on it.
table control_for(code: Str) -> Control? {
  "ArrowUp" or "KeyW"    => :forward
  "ArrowDown" or "KeyS"  => :back
  "ArrowLeft" or "KeyA"  => :left
  "ArrowRight" or "KeyD" => :right
  else                   => none
}

pub fn is_held(control: Control) -> Bool { @held.any((_, each) => each == control) }

fn push(control: Control) -> F64 {
  if is_held(control) { 1.0 } else { 0.0 }
}

pub fn press_key(event: KeyEvent) {
  control = control_for(event.code) else return
  event.prevent_default()
  @held[:key(event.code)] = control
}

pub fn release_key(event: KeyEvent) { _ = @held.swap_remove(:key(event.code)) }
pub fn press_button(control: Control) { @held[:button(control)] = control }
pub fn release_button(control: Control) { _ = @held.swap_remove(:button(control)) }
pub fn release_all() { @held = Map() }

// A key that's let go in another window is never reported.
task release_on_blur {
  loop {
    await Window.wait_for(["blur"])
    release_all()
  }
}
