// Synthesizes each voice of the valley.
import ../world/bell { Bell, round_ms }
import ../world/voice { Voice }
import ./fiddle
import ./noise { Noise }
import ./recording { Recording }

// A recording of footsteps has several, each in its own slot, so that no two in a row are alike.
pub const step_slots = 6
pub const step_seconds = 0.5

pub fn record(voice: Voice) -> Recording {
  match voice {
    :church_bell => peal(:church, 196.0)
    :chapel_bell => peal(:chapel, 440.0)
    :school_bell => peal(:school, 784.0)
    :mill => mill()
    :fiddle => fiddle.waltz()
    :sleigh => sleigh()
    :snow_step => steps_in_snow()
    :road_step => steps_on_road()
  }
}

// A bell's modes. The pitch is a multiple of the prime's, and the decay is a share of the time
// between strokes, so that a quick bell's strokes stay as distinct as a slow one's.
table Partial   | pitch: F64 | level: F64 | decay: F64 {
  hum           | 0.5        | 0.35       | 0.9
  prime         | 1.0        | 0.6        | 0.7
  tierce        | 1.19       | 0.6        | 0.55
  quint         | 1.51       | 0.2        | 0.4
  nominal       | 2.0        | 1.0        | 0.5
  warble        | 2.007      | 0.2        | 0.5
  tenth         | 2.52       | 0.3        | 0.25
  twelfth       | 3.01       | 0.6        | 0.25
  double_octave | 4.16       | 0.45       | 0.17
  clang         | 5.43       | 0.3        | 0.11
  shimmer       | 6.79       | 0.2        | 0.08
}

fn peal(bell: Bell, hertz: F64) -> Recording {
  var sound = Recording.silent(F64(round_ms) / 1000.0), noise = Noise {}
  gap = F64(bell.gap_ms) / 1000.0
  for stroke_ms in bell.peal() {
    start = F64(stroke_ms) / 1000.0
    sound.puff(edit noise, start, 3200.0, 2.0, 0.012)
    for partial in Partial.all {
      sound.ring(start, hertz * partial.pitch, partial.level, gap * partial.decay)
    }
  }

  sound.with_peak(1.0)
}

// The axle creaks as a sail rises and groans as it falls, over the knocking of the cogs.
fn mill() -> Recording {
  var sound = Recording.silent(4.0), noise = Noise {}
  creak(edit sound, edit noise, 0.1, 1.3, 45.0, 210.0)
  creak(edit sound, edit noise, 2.1, 1.1, 120.0, 32.0)
  for cog in 0..8 {
    start = 0.5 * F64(cog)
    sound.ring(start, if cog % 2 == 0 { 170.0 } else { 205.0 }, 0.9, 0.03)
    sound.puff(edit noise, start, 1100.0, 2.0, 0.008)
  }

  sound.with_peak(1.0)
}

// Wood creaks by sticking and slipping many times a second, and each slip rings the timber.
fn creak(
  edit sound: Recording,
  edit noise: Noise,
  start: F64,
  seconds: F64,
  first_rate: F64,
  last_rate: F64,
) {
  var share = 0.0
  while share < 1.0 {
    force = (4.0 * share * (1.0 - share)).sqrt() * noise.between(0.7, 1.0)
    for (hertz, level) in [
      (410.0, 0.8), (730.0, 1.0), (1260.0, 0.7), (2150.0, 0.5), (3400.0, 0.3),
    ] {
      sound.ring(start + share * seconds, hertz, level * force, 4.0 / hertz)
    }

    share += noise.between(0.94, 1.06) / (seconds * (first_rate + (last_rate - first_rate) * share))
  }
}

// These are tuned to a chord and ring on between jolts, so their pitch is easy to follow.
const harness_bells = [1760.0, 2349.0, 2960.0, 3520.0]

fn sleigh() -> Recording {
  var sound = Recording.silent(3.0), noise = Noise {}
  for beat in 0..12 {
    start = 0.25 * F64(beat)
    accent = if beat % 2 == 0 { 1.0 } else { 0.65 }
    sound.ring(start, noise.between(120.0, 150.0), 2.5 * accent, 0.025)
    sound.puff(edit noise, start, 700.0, 7.0 * accent, 0.015)
    sound.puff(edit noise, start + 0.02, 4600.0, 1.5 * accent, 0.04)
    for hertz in harness_bells {
      for _ in 0..2 {
        jolt = start + noise.between(0.0, 0.08)
        sound.ring(jolt, hertz, accent * noise.between(0.5, 1.0), 0.16)
        sound.ring(jolt, hertz * 2.31, accent * noise.between(0.2, 0.5), 0.05)
      }
    }
  }

  sound.with_peak(0.8)
}

// A boot sinks slowly into deep snow, with a soft, low crumple.
fn steps_in_snow() -> Recording {
  var sound = Recording.silent(F64(step_slots) * step_seconds), noise = Noise {}
  for slot in 0..step_slots {
    start = F64(slot) * step_seconds
    for _ in 0..70 {
      delay = noise.between(0.0, 0.1) + noise.between(0.0, 0.2)
      sound.puff(edit noise, start + delay, noise.between(200.0, 900.0), 1.0, 0.007)
    }
  }

  sound.with_peak(0.2)
}

// On the packed road, a heel knocks and the sole squeaks.
fn steps_on_road() -> Recording {
  var sound = Recording.silent(F64(step_slots) * step_seconds), noise = Noise {}
  for slot in 0..step_slots {
    start = F64(slot) * step_seconds
    sound.ring(start, noise.between(150.0, 180.0), 0.6, 0.014)
    sound.puff(edit noise, start, 3000.0, 1.6, 0.012)
    squeak = noise.between(1500.0, 1900.0)
    for grain in 0..16 {
      delay = 0.03 + 0.005 * F64(grain) + noise.between(0.0, 0.002)
      sound.ring(start + delay, squeak + 45.0 * F64(grain), noise.between(0.3, 0.7), 0.003)
    }
  }

  sound.with_peak(0.32)
}
