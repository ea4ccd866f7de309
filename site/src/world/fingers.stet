// Tells a tap on the map from a pinch or a slide. Places are in pixels.
import ./vector { Vector }

// A finger that lifts farther than this from where it landed has slid.
const longest_slip = 10.0

// The fingers that are on the map, and where one landed if it has had the map to itself since.
pub type Fingers { down: List<Int> = [], lone_landing: Vector? = none }
  claim @lone_landing is none or @down.size == 1

pub fn Fingers.new() -> Fingers { Fingers {} }

pub fn Fingers.land(edit self, finger: Int, spot: Vector) {
  // Once two are down, neither can be a tap, even after the other has gone.
  claim (@lone_landing is none) == not (old @down).is_empty()

  @lone_landing = if @down.is_empty() { spot } else { none }
  @down.push(finger)
}

// Returns where the finger landed, if it was a tap.
pub fn Fingers.lift(edit self, finger: Int, spot: Vector) -> Vector? {
  claim if result is some(landing) { old @down == [finger] and landing.distance_to(spot) <= 10.0 }

  landing = if @down.has(finger) { @lone_landing } else { none }
  @forget(finger)
  if (try landing).distance_to(spot) <= longest_slip { landing } else { none }
}

// The browser takes a finger away once it starts to pan or to enlarge the page.
pub fn Fingers.forget(edit self, finger: Int) {
  @down.retain(other => other != finger)
  if @down.is_empty() { @lone_landing = none }
}
