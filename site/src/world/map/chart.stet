// Her bearings, and the pencil line that each puts on the map. Nothing in this folder is ever told
// where she is or what she can hear, so the map can't know more than she does.
import ../sketch { to_map }
import ../vector { Vector, toward }
import ../village { Place, Village, distance_to_mountains }

// A bearing is stale once she has walked farther than this since taking it.
const fresh_meters = 30.0

// A line is drawn in pieces no longer than this, which follow the map's bends to a few centimeters.
const longest_piece = 4.0

// The name that she gave a sound, the way that she faced, and the meters that she had walked by
// then.
pub data Bearing { landmark: Place, facing: F64, walked: F64 }

pub fn Bearing.is_stale(self, walked: F64) -> Bool { walked - @walked > fresh_meters }

// One meter along its line, from its landmark toward where she must have been.
pub fn Bearing.way(self) -> Vector { toward(@facing) * -1.0 }

// The points of its line on the map, from its landmark to the mountains.
pub fn Bearing.line(self, village: Village) -> List<Vector> {
  site = village.site(@landmark)
  length = distance_to_mountains(site, @way())
  pieces = (length / longest_piece).ceil().to_int_clamped(1)
  List.filled_by(pieces + 1, i => to_map(site + @way() * (length * F64(i) / F64(pieces))))
}

// The bearings whose lines are on the map, in the order that she took them.
pub type Chart { pub readonly bearings: List<Bearing> }
  // No landmark has two lines.
  claim every later in 0..@bearings.size {
    every earlier in 0..later { @bearings[earlier].landmark != @bearings[later].landmark }
  }

pub fn Chart.new() -> Chart { Chart { bearings: [] } }

pub fn Chart.draw(edit self, bearing: Bearing) {
  // Her word is always taken, and the other landmarks' lines stay as they were.
  claim identical(
    @bearings,
    (old @bearings).filter(other => other.landmark != bearing.landmark) + [bearing],
  )

  @bearings.retain(other => other.landmark != bearing.landmark)
  @bearings.push(bearing)
}
