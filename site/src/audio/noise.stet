// White noise, and a filter to color it.
import math { pi }

// This is xorshift32. It's used in place of `random`, whose 64-bit arithmetic is too slow in a
// browser to run for every sample.
pub data Noise { state: u32 = 2463534242 }

// A number from -1 to 1.
pub fn Noise.next(edit self) -> F64 {
  @state = @state ^ (@state <<% 13)
  @state = @state ^ (@state >> 17)
  @state = @state ^ (@state <<% 5)
  F64(@state) / 2147483648.0 - 1.0
}

pub fn Noise.between(edit self, low: F64, high: F64) -> F64 {
  low + (high - low) * (@next() + 1.0) / 2.0
}

// A state-variable band-pass filter, which is stable up to about a sixth of the sample rate.
pub data Band { step: F64 = 0.0, damping: F64 = 1.0, low: F64 = 0.0, band: F64 = 0.0 }

pub fn Band.tune(edit self, cycles_per_sample: F64, sharpness: F64) {
  @step = 2.0 * (pi * min(cycles_per_sample, 0.15)).sin()
  @damping = 1.0 / sharpness
}

pub fn Band.pass(edit self, input: F64) -> F64 {
  @low += @step * @band
  @band += @step * (input - @low - @damping * @band)
  @band * @damping
}
