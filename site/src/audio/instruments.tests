import math
import ./measure { Wave }

fn play(voice: Voice, seconds: F64) -> Wave {
  (recording, rate) = (record(voice), 32000.0)
  size = (seconds * rate).to_int_clamped(0, 1_000_000)
  Wave { rate, samples: List.filled_by(size, i => recording.at(F64(i) / rate)) }
}

test "each bell strikes its own count, rests, and strikes it again" {
  expect play(:church_bell, 22.0).onsets() == [0.0, 1.5, 3.0, 11.0, 12.5, 14.0]
  expect play(:chapel_bell, 22.0).onsets() == [4.8, 5.9, 15.8, 16.9]
  expect play(:school_bell, 22.0).onsets()
    == [7.4, 7.92, 8.44, 8.96, 9.48, 18.4, 18.92, 19.44, 19.96, 20.48]
}

test "the church's bell is the deepest, and the school's the highest" {
  church = play(:church_bell, 0.5)
  expect church.strength(392.0) > 0.1
  expect church.brightness()
    < play(:chapel_bell, 5.3).brightness()
    < play(:school_bell, 7.9).brightness()
}

test "a step on the road is sharper and shorter than one in snow" {
  (road, snow) = (play(:road_step, 0.5), play(:snow_step, 0.5))
  expect road.brightness() > 1.3 * snow.brightness()
  expect road.between(0.15, 0.25).rms() < 0.01 * snow.between(0.15, 0.25).rms()
}

test "every voice makes a sound, and none clips" {
  for voice in Voice.all {
    wave = play(voice, 11.0)
    expect wave.rms() > 0.01 and wave.samples.all(sample => sample.abs() <= 1.000001)
  }
}

test "a recording can be read between its samples, and before time began" (microseconds: i32) {
  var tone = Recording.silent(0.01)
  tone.add(0.0, 0.01, time => (math.tau * 1000.0 * time).sin())
  time = F64(microseconds) / 1e6
  expect tone.at(time).is_near((math.tau * 1000.0 * time).sin(), 0.001)
}
