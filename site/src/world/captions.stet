// What she hears, as facts to draw for someone who can't use headphones. A caption says no more
// than the sound does, so it comes as late, and ends where the sound is lost in the wind.
import ./bell { Bell, round_ms }
import ./hearing { Listener, audible_gain }
import ./valley { Valley }
import ./voice { Voice }

// The faintness is 1 for a sound that's only just heard, and nearer to 0 for a loud one. The
// strokes are those that have reached her since the peal began.
pub data Caption { key source: Int, voice: Voice, angle: F64, faintness: F64, strokes: Int }

pub fn captions_for(valley: Valley, listener: Listener, time: F64) -> List<Caption> {
  var captions = List<Caption>()
  for i, source in valley.sources() {
    arrival = source.heard_at(listener.position, time, valley.wind)
    if arrival.gain < audible_gain { continue }
    captions.push(Caption {
      source: i,
      voice: source.voice,
      angle: listener.angle_to(arrival.origin),
      faintness: audible_gain / arrival.gain,
      strokes: source.voice.bell.map(each => strokes_so_far(each, arrival.made_at)) else 0,
    })
  }

  captions
}

// The count is wiped a second before the next peal. Strokes from before she set out don't count.
fn strokes_so_far(bell: Bell, time: F64) -> Int {
  wiped_ms = F64(bell.first_ms - 1000)
  elapsed_ms = wiped_ms + (1000.0 * time - wiped_ms).floor_mod(F64(round_ms))
  bell.peal().count(stroke_ms => 0.0 <= elapsed_ms - F64(stroke_ms) <= 1000.0 * time + 1.0)
}
