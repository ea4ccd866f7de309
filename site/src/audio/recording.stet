// A loop of sound, as it would be heard right beside its source. Each is built up from silence, out
// of ringing tones and bursts of noise.
import math { tau }
import ./noise { Band, Noise }

pub const sample_rate = 32000.0

// A fading sound is cut off after this many decay times, when under a thousandth of it is left.
const decays_kept = 7.0

pub type Recording { samples: List<F64> }
  claim @samples.size > 0

pub fn Recording.silent(seconds: F64) -> Recording {
  Recording { samples: List.filled(max(count_of(seconds), 1), 0.0) }
}

fn count_of(seconds: F64) -> Int {
  (seconds * sample_rate).round().to_int_clamped(0, 10_000_000)
}

// Mixes in a wave, which is given the time since it began. Whatever runs past the end comes round
// to the start, so the loop has no seam.
pub fn Recording.add(edit self, start: F64, seconds: F64, wave: fn(F64) -> F64) {
  first = count_of(start)
  for i in 0..count_of(seconds) {
    @samples[(first + i) % @samples.size] += wave(F64(i) / sample_rate)
  }
}

// Mixes in a pure tone that dies away, like one mode of anything that's struck.
pub fn Recording.ring(edit self, start: F64, hertz: F64, level: F64, decay: F64) {
  // Spinning a point is much quicker than taking a sine for each sample.
  shrink = (-1.0 / (decay * sample_rate)).exp()
  angle = tau * hertz / sample_rate
  (cos, sin) = (shrink * angle.cos(), shrink * angle.sin())
  var x = level, y = 0.0
  @add(start, decay * decays_kept, _ => {
    (x, y) = (x * cos - y * sin, x * sin + y * cos)
    y
  })
}

// Mixes in a puff of noise around a pitch.
pub fn Recording.puff(
  edit self,
  edit noise: Noise,
  start: F64,
  hertz: F64,
  level: F64,
  decay: F64,
) {
  var band = Band {}
  band.tune(hertz / sample_rate, 1.5)
  @add(start, decay * decays_kept, time => band.pass(noise.next()) * level * (-time / decay).exp())
}

pub fn Recording.with_peak(take self, peak: F64) -> Recording {
  var loudest = 1e-9
  for sample in @samples { loudest = max(loudest, sample.abs()) }
  Recording { samples: @samples.map(sample => sample * peak / loudest) }
}

// The wave at any time at all. A moving source is read between its samples, and a cubic curve keeps
// that from dulling it.
pub fn Recording.at(self, time: F64) -> F64 {
  exact = time * sample_rate
  past = exact - exact.floor()
  size = @samples.size
  i = exact.floor().floor_mod(F64(size)).to_int_clamped(0, size - 1)
  a = @samples[(i + size - 1) % size]
  b = @samples[i]
  c = @samples[(i + 1) % size]
  d = @samples[(i + 2) % size]
  bend = 2.0 * a - 5.0 * b + 4.0 * c - d + past * (3.0 * (b - c) + d - a)
  b + 0.5 * past * (c - a + past * bend)
}
