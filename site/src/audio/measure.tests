// Measurements of sound, for tests that check what's actually heard.
import math { tau }

// The rate is in samples a second.
pub data Wave { rate: F64, samples: List<F64> = [] }

pub fn Wave.seconds(self) -> F64 { F64(@samples.size) / @rate }

fn Wave.index_at(self, time: F64) -> Int { (time * @rate).round().to_int_clamped(0, @samples.size) }

pub fn Wave.between(self, from: F64, to: F64) -> Wave {
  Wave { rate: @rate, samples: @samples[@index_at(from)..@index_at(to)].list() }
}

fn rms_of(samples: [F64]) -> F64 { (math.dot(samples, samples) / F64(samples.size)).sqrt() }

pub fn Wave.rms(self) -> F64 { rms_of(@samples) }

// The loudness of each whole stretch of this many seconds.
pub fn Wave.levels(self, seconds: F64) -> List<F64> {
  size = @index_at(seconds)
  List.filled_by(@samples.size / size, i => rms_of(@samples[i * size..(i + 1) * size]))
}

// The times at which the loudness jumps, as it does when a bell is struck.
pub fn Wave.onsets(self) -> List<F64> {
  levels = @levels(0.02)
  loudest = levels.max() else 0.0
  var times = List<F64>()
  for i, level in levels {
    time = F64(i) / 50.0
    before = if i >= 2 { levels[i - 2] } else { 0.0 }
    is_new = time > (times.last() else -1.0) + 0.1
    if level > 0.4 * loudest and level > 1.7 * before and is_new { times.push(time) }
  }

  times
}

// The amplitude of one frequency.
pub fn Wave.strength(self, hertz: F64) -> F64 {
  turn = 2.0 * (tau * hertz / @rate).cos()
  var last = 0.0, before = 0.0
  for sample in @samples { (last, before) = (sample + turn * last - before, last) }
  2.0 * (last * last + before * before - turn * last * before).sqrt() / F64(@samples.size)
}

// How fast the wave changes, which weights it toward the high pitches, as hearing is.
pub fn Wave.slope(self) -> Wave {
  samples = List.filled_by(@samples.size - 1, i => (@samples[i + 1] - @samples[i]) * @rate)
  Wave { rate: @rate, samples }
}

// This grows with the share of a sound that's high in pitch. For a pure tone it's about its hertz.
pub fn Wave.brightness(self) -> F64 { @slope().rms() / (tau * @rms()) }

// The loudness of the loudest tenth of a second.
pub fn Wave.loudest(self) -> F64 { @levels(0.1).max() else 0.0 }

// The third of an octave around a pitch. One sound covers another mostly within such a band.
pub fn Wave.band(self, hertz: F64) -> Wave {
  angle = tau * hertz / @rate
  (width, turn) = (angle.sin() / 8.6, 2.0 * angle.cos())
  var samples = copy @samples
  for _ in 0..2 {
    var x1 = 0.0, x2 = 0.0, y1 = 0.0, y2 = 0.0
    for edit sample in samples {
      // The tiny term keeps silence out of the smallest floats, which are very slow.
      y = (width * (sample - x2) + turn * y1 - (1.0 - width) * y2) / (1.0 + width) + 1e-30
      (x1, x2, y1, y2) = (sample, x1, y, y1)
      sample = y
    }
  }

  Wave { rate: @rate, samples }
}

test "a band keeps its own pitch, and all but loses one that's an octave away" {
  samples = List.filled_by(48000, i => (tau * 880.0 * F64(i) / 48000.0).sin())
  tone = Wave { rate: 48000.0, samples }
  expect (tone.band(880.0).rms() / tone.rms()).is_near(1.0, 0.01)
  for hertz in [440.0, 1760.0] { expect tone.band(hertz).rms() < 0.03 * tone.rms() }
}
