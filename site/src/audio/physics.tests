// These tests give every voice a click or a pure tone, and compare what each ear gets with a plain
// model of sound in air. The model shares no code and no constant with world/hearing.
import math { tau }
import ../world/hearing { Listener, Source }
import ../world/road { Road }
import ../world/sleigh { Sleigh }
import ../world/valley { Number, Valley }
import ../world/vector { Vector, at }
import ../world/voice { Voice }
import ./measure { Wave }
import ./mixer { Cue, Mixer, Scene }
import ./recording { Recording }
import ./rig { listen }

const meters_a_second = 331.0
const half_head = 0.11

// The mixer eases after the page's cues, so it has her where she was this long ago.
const easing_seconds = 0.107

table Device | rate: F64 {
  telephone  | 16000.0
  native     | 32000.0
  music      | 44100.0
  video      | 48000.0
  studio     | 96000.0
}

type Degrees = Int where 0 <= it < 360
type Meters = Int where 5 <= it <= 45
type Which = Int where 0 <= it < 9

// In tenths of a meter a second, from backing along a road to walking forward on one.
type Pace = Int where -21 <= it <= 42

fn mixer_of(device: Device, recording: Recording) -> Mixer {
  Mixer.with_recordings(device.rate, List.filled(Voice.all.size, recording))
}

fn along(degrees: F64) -> Vector { at(degrees.to_radians().sin(), degrees.to_radians().cos()) }

// She walks in a straight line, the way that she's facing.
data Walker { start: Vector, degrees: F64, speed: F64 }

fn Walker.listener(self, time: F64) -> Listener {
  Listener { position: @start + along(@degrees) * (@speed * time), heading: @degrees.to_radians() }
}

// The side is -1 for her left, and 1 for her right.
fn Walker.ear(self, side: F64, time: F64) -> Vector {
  @start
    + along(@degrees) * (@speed * (time - easing_seconds))
    + along(@degrees + 90.0 * side) * half_head
}

// The mixer works back from the ear to the source. This follows the wave outward to the ear.
fn Walker.reached_at(self, side: F64, origin: Vector, height: F64, made_at: F64) -> F64 {
  var early = made_at, late = made_at + 5.0
  for _ in 0..50 {
    time = (early + late) / 2.0
    way = @ear(side, time) - origin
    radius = meters_a_second * (time - made_at)
    is_short = radius * radius < way.x * way.x + way.y * way.y + height * height
    if is_short { early = time } else { late = time }
  }

  early
}

// Each is a bump that's an eighth of a millisecond wide at half its height, around a tenth second.
fn clicks() -> Recording {
  var sound = Recording.silent(0.1)
  sound.add(0.1 - 0.000125, 0.00025, time => 0.25 * (1.0 - (tau * time / 0.00025).cos()))
  sound
}

// When the wave is highest within 50 ms of a time. A block's first sample is one sample into it.
fn peak_near(wave: Wave, time: F64) -> F64 {
  first = ((time - 0.05) * wave.rate).to_int_clamped(0)
  part = wave.samples[first..first + (0.1 * wave.rate).to_int_clamped(0)]
  highest = part.find(part.max() else 0.0) else panic("there are no samples")
  F64(first + highest + 1) / wave.rate
}

test "any source's clicks reach each ear just when a wave from its true position would" (
  device: Device,
  number: Number,
  which: Which,
  round: u16,
  bearing: Degrees,
  distance: Meters,
  heading: Degrees,
  pace: Pace,
) {
  valley = Valley(number)
  source = valley.sources()[which]
  start = 11.0 * F64(round) + F64(source.voice.bell?.first_ms else 0) / 1000.0
  walker = Walker {
    start: source.position(start) + along(F64(bearing)) * F64(distance),
    degrees: F64(heading),
    speed: F64(pace) / 10.0,
  }

  scene = Scene { sources: [source], wind: valley.wind }
  heard = listen(mixer_of(device, clicks()), scene, 1.6, time => Cue {
    time: start + time,
    listener: walker.listener(time),
  })

  for (side, wave) in [(-1.0, heard.left), (1.0, heard.right)] {
    for tenth in 5..=12 {
      made_at = F64(tenth) / 10.0
      due = walker.reached_at(side, source.position(start + made_at), source.voice.height, made_at)

      // The lag between the ears is up to 660 microseconds.
      expect peak_near(wave, due).is_near(due, 80e-6)
    }
  }
}

fn tone() -> Recording {
  var sound = Recording.silent(0.01)
  sound.add(0.0, 0.01, time => 0.3 * (tau * 500.0 * time).sin())
  sound
}

// The times at which the wave rises through zero.
fn crossings(wave: Wave) -> List<F64> {
  var times = List<F64>()
  for i in 1..wave.samples.size {
    (before, after) = (wave.samples[i - 1], wave.samples[i])
    if before < 0.0 <= after { times.push((F64(i) + before / (before - after)) / wave.rate) }
  }

  times
}

test "every cycle of a tone has the pitch that Doppler's formula gives for both their motions" (
  device: Device,
  course: Degrees,
  bearing: Degrees,
  distance: Meters,
  heading: Degrees,
  pace: Pace,
) {
  // The sleigh trots through the origin at time 0, and she's never within 5 meters of it.
  way = along(F64(course))
  sleigh = Sleigh(Road.through([way * -500.0, way * 500.0]), 12.0, 0.25)
  walker = Walker {
    start: along(F64(bearing)) * (F64(distance) + 20.0),
    degrees: F64(heading),
    speed: F64(pace) / 10.0,
  }

  scene = Scene { sources: [Source { voice: :sleigh, motion: :driven(sleigh) }] }
  heard = listen(mixer_of(device, tone()), scene, 1.2, time => Cue {
    time,
    listener: walker.listener(time),
  })

  for (side, wave) in [(-1.0, heard.left), (1.0, heard.right)] {
    times = crossings(wave).filter(time => time > 0.6)
    expect times.size > 280
    for i in 1..times.size {
      ear = walker.ear(side, times[i])
      made_at = times[i] - ear.distance_to(way * (12.0 * times[i])) / meters_a_second
      outward = (ear - way * (12.0 * made_at)) / ear.distance_to(way * (12.0 * made_at))
      hertz = 500.0 * (meters_a_second - walker.speed * along(walker.degrees).dot(outward))
        / (meters_a_second - 12.0 * way.dot(outward))

      // The shift is up to 25 Hz.
      expect (1.0 / (times[i] - times[i - 1])).is_near(hertz, 0.5)
    }
  }
}

// How loud each ear's clicks are, from a mill that's so many degrees to her right.
fn loudness(device: Device, heading: F64, degrees: F64) -> (F64, F64) {
  position = at(70.0, -40.0)
  mill = Source { voice: :mill, motion: :fixed(position + along(heading + degrees) * 60.0) }
  cue = Cue { listener: Listener { position, heading: heading.to_radians() } }
  heard = listen(mixer_of(device, clicks()), Scene { sources: [mill] }, 0.3, _ => cue)
  (heard.left.between(0.1, 0.3).rms(), heard.right.between(0.1, 0.3).rms())
}

test "whichever way she faces, balance tells left from right and loudness front from back" (
  device: Device,
  heading: Degrees,
) {
  var last_balance = 0.0
  for step in -5..=5 {
    degrees = 15.0 * F64(step)
    (left, right) = loudness(device, F64(heading), degrees)
    expect right / left > 1.15 * last_balance
    if step == 0 { expect (right / left).is_near(1.0, 1e-3) }
    last_balance = right / left

    (back_left, back_right) = loudness(device, F64(heading), 180.0 - degrees)
    expect back_left < 0.95 * left and back_right < 0.95 * right
  }
}
