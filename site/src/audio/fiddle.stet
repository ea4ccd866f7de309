// The waltz that's being played at the inn, as it sounds through the walls.
import math { tau }
import ./recording { Recording }

const beat_seconds = 0.4
const beats_in_bar = 3

// Each note is its semitones above the D above middle C, and its length in beats.
const tune: List<(F64, F64)> = [
  (4.0, 1.0), (7.0, 1.0), (12.0, 1.0), (11.0, 1.5), (9.0, 0.5), (7.0, 1.0), (9.0, 1.0), (12.0, 1.0),
  (9.0, 1.0), (7.0, 2.0), (4.0, 1.0), (5.0, 1.0), (9.0, 1.0), (5.0, 1.0), (4.0, 1.5), (7.0, 0.5),
  (4.0, 1.0), (2.0, 1.0), (-1.0, 1.0), (2.0, 1.0), (0.0, 3.0),
]

// The root of each bar's chord.
const roots = [0.0, 0.0, 5.0, 0.0, 5.0, 0.0, -5.0, 0.0]

fn hertz_of(semitones: F64) -> F64 { 293.66 * (semitones / 12.0).exp2() }

pub fn waltz() -> Recording {
  var sound = Recording.silent(F64(roots.size * beats_in_bar) * beat_seconds), start = 0.0
  for (semitones, beats) in tune {
    bow(edit sound, start, beats * beat_seconds, hertz_of(semitones))
    start += beats * beat_seconds
  }

  for bar, root in roots {
    strum(edit sound, F64(bar * beats_in_bar) * beat_seconds, root)
  }

  sound.with_peak(0.6)
}

fn bow(edit sound: Recording, start: F64, seconds: F64, hertz: F64) {
  sound.add(start, seconds, time => {
    vibrato = 0.5 * min(3.0 * time, 1.0) * (tau * 5.5 * time).sin()
    phase = tau * hertz * time + vibrato
    var wave = 0.0
    for harmonic in 1..=6 { wave += (F64(harmonic) * phase).sin() / F64(harmonic) }
    wave * min(min(time / 0.05, (seconds - time) / 0.06), 1.0)
  })
}

// A bass note, and then the chord twice.
fn strum(edit sound: Recording, start: F64, root: F64) {
  sound.ring(start, hertz_of(root - 12.0), 1.0, 0.25)
  for beat in 1..beats_in_bar {
    for interval in [-5.0, 0.0, 4.0] {
      sound.ring(start + F64(beat) * beat_seconds, hertz_of(root + interval), 0.3, 0.1)
    }
  }
}
