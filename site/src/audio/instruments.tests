import math
import ./measure { brightness, onsets, rate, rms, strength }

fn play(voice: Voice, seconds: F64) -> List<F64> {
  recording = record(voice)
  List.filled_by((seconds * rate).to_int_clamped(0, 1_000_000), i => recording.at(F64(i) / rate))
}

test "each bell strikes its own count, rests, and strikes it again" {
  expect onsets(play(:church_bell, 17.9)) == [0.0, 1.5, 3.0, 9.0, 10.5, 12.0]
  expect onsets(play(:chapel_bell, 12.7)) == [0.0, 1.1, 6.4, 7.5]
  expect onsets(play(:school_bell, 15.3))
    == [0.0, 0.52, 1.04, 1.56, 2.08, 7.7, 8.22, 8.74, 9.26, 9.78]
}

test "the church's bell is the deepest, and the school's the highest" {
  church = play(:church_bell, 0.5)
  expect strength(church, 392.0) > 0.1
  expect brightness(church)
    < brightness(play(:chapel_bell, 0.5))
    < brightness(play(:school_bell, 0.5))
}

test "a step on the road is sharper and shorter than one in snow" {
  (road, snow) = (play(:road_step, 0.5), play(:snow_step, 0.5))
  expect brightness(road) > 1.3 * brightness(snow)
  expect rms(road[4800..8000]) < 0.01 * rms(snow[4800..8000])
}

test "every voice makes a sound, and none clips" {
  for voice in Voice.all {
    wave = play(voice, 3.0)
    expect rms(wave) > 0.01 and wave.all(sample => sample.abs() <= 1.000001)
  }
}

test "a recording can be read between its samples, and before time began" (microseconds: i32) {
  var tone = Recording.silent(0.01)
  tone.add(0.0, 0.01, time => (math.tau * 1000.0 * time).sin())
  time = F64(microseconds) / 1e6
  expect tone.at(time).is_near((math.tau * 1000.0 * time).sin(), 0.001)
}
