// Measurements of sound, for tests that check what's actually heard.
import math { tau }

pub const rate = 32000.0

pub fn rms(wave: [F64]) -> F64 {
  (wave.sum(sample => sample * sample) / F64(wave.size)).sqrt()
}

// The times at which the loudness jumps, as it does when a bell is struck.
pub fn onsets(wave: [F64]) -> List<F64> {
  window = 640
  levels = List.filled_by(wave.size / window, i => rms(wave[i * window..(i + 1) * window]))
  loudest = levels.max() else 0.0
  var times = List<F64>()
  for i, level in levels {
    time = F64(i * window) / rate
    before = if i >= 2 { levels[i - 2] } else { 0.0 }
    is_new = time > (times.last() else -1.0) + 0.1
    if level > 0.4 * loudest and level > 1.7 * before and is_new { times.push(time) }
  }

  times
}

// The amplitude of one frequency.
pub fn strength(wave: [F64], hertz: F64) -> F64 {
  turn = 2.0 * (tau * hertz / rate).cos()
  var last = 0.0, before = 0.0
  for sample in wave { (last, before) = (sample + turn * last - before, last) }
  2.0 * (last * last + before * before - turn * last * before).sqrt() / F64(wave.size)
}

// This grows with the share of a sound that's high in pitch.
pub fn brightness(wave: [F64]) -> F64 {
  rms(List.filled_by(wave.size - 1, i => wave[i + 1] - wave[i])) / rms(wave)
}
