import math
import ./measure { brightness, onsets, rate, rms, strength }

fn play(voice: Voice, seconds: F64) -> List<F64> {
  recording = record(voice)
  List.filled_by((seconds * rate).to_int_clamped(0, 1_000_000), i => recording.at(F64(i) / rate))
}

test "each bell strikes its own count, rests, and strikes it again" {
  expect onsets(play(:church_bell, 22.0)) == [0.0, 1.5, 3.0, 11.0, 12.5, 14.0]
  expect onsets(play(:chapel_bell, 22.0)) == [4.8, 5.9, 15.8, 16.9]
  expect onsets(play(:school_bell, 22.0))
    == [7.4, 7.92, 8.44, 8.96, 9.48, 18.4, 18.92, 19.44, 19.96, 20.48]
}

test "the church's bell is the deepest, and the school's the highest" {
  church = play(:church_bell, 0.5)
  expect strength(church, 392.0) > 0.1
  expect brightness(church)
    < brightness(play(:chapel_bell, 5.3))
    < brightness(play(:school_bell, 7.9))
}

test "a step on the road is sharper and shorter than one in snow" {
  (road, snow) = (play(:road_step, 0.5), play(:snow_step, 0.5))
  expect brightness(road) > 1.3 * brightness(snow)
  expect rms(road[4800..8000]) < 0.01 * rms(snow[4800..8000])
}

test "every voice makes a sound, and none clips" {
  for voice in Voice.all {
    wave = play(voice, 11.0)
    expect rms(wave) > 0.01 and wave.all(sample => sample.abs() <= 1.000001)
  }
}

test "a recording can be read between its samples, and before time began" (microseconds: i32) {
  var tone = Recording.silent(0.01)
  tone.add(0.0, 0.01, time => (math.tau * 1000.0 * time).sin())
  time = F64(microseconds) / 1e6
  expect tone.at(time).is_near((math.tau * 1000.0 * time).sin(), 0.001)
}
