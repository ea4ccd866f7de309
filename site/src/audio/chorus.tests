// These tests count each bell's strokes in a whole valley's sound, with the wind, the mill, the
// sleighs, her steps and the other bells all playing. A bell's part of that sound is whatever goes
// missing when its recording is swapped for silence.
import ../world/hearing { Listener, is_audible }
import ../world/journey { Intent, Journey }
import ../world/valley { Number, Valley, last_number }
import ../world/vector { at }
import ../world/village { Place }
import ../world/voice { Voice }
import ./instruments
import ./measure { Wave }
import ./mixer { Cue, Mixer, Scene }
import ./recording { Recording }
import ./rig { Heard, listen }

// The times are in seconds, and the pitches are the bell's three strongest.
table Tower | place: Place | strokes: Int | first: F64 | gap: F64 | pitches: [F64; 3] {
  church    | :church      | 3            | 0.0        | 1.5      | [233.0, 392.0, 590.0]
  chapel    | :chapel      | 2            | 4.8        | 1.1      | [524.0, 880.0, 1324.0]
  school    | :school      | 5            | 7.4        | 0.52     | [933.0, 1568.0, 2360.0]
}

pub data Mixers { whole: Mixer, without: List<Mixer> }

// The real mixer, and one without each tower's bell.
pub fn Mixers.new(rate: F64) -> Mixers {
  recordings = Voice.all.map(instruments.record)
  without = Tower.all.map(tower => {
    var others = copy recordings
    others[Int(tower.place.voice)] = Recording.silent(1.0)
    Mixer.with_recordings(rate, others)
  })

  Mixers { whole: Mixer(rate), without }
}

fn less(wave: Wave, other: Wave) -> Wave {
  samples = List.filled_by(wave.samples.size, i => wave.samples[i] - other.samples[i])
  Wave { rate: wave.rate, samples }
}

// The strokes that she can count. In one ear, one of the bell's pitches has to be twice as strong
// as all the other sounds are at that pitch, for the stroke's first tenth of a second.
fn strokes_in(whole: Heard, others: Heard, tower: Tower) -> List<F64> {
  ears = [
    (less(whole.left, others.left), others.left),
    (less(whole.right, others.right), others.right),
  ]
  ears[0].0.onsets().filter(time => ears.any(((bell, rest)) => tower.pitches.any(hertz => {
    bell.between(time, time + 0.1).strength(hertz)
      > 2.0 * rest.between(time, time + 0.1).strength(hertz)
  })))
}

fn scene_of(valley: Valley) -> Scene { Scene { sources: valley.sources(), wind: valley.wind } }

pub fn expect_true_strokes(mixers: Mixers, number: Number) {
  valley = Valley(number)
  (scene, start) = (scene_of(valley), Cue { listener: valley.start, storm: 1.0 })
  whole = listen(mixers.whole, scene, 11.0, time => Cue { ..start, time })
  for tower in Tower.all {
    site = valley.village.site(tower.place)
    if not is_audible(tower.place.voice, site, valley.start.position, valley.wind) { continue }
    others = listen(mixers.without[Int(tower)], scene, 11.0, time => Cue { ..start, time })
    times = strokes_in(whole, others, tower)
    expect (number, tower, times.size) == (number, tower, tower.strokes)

    first = tower.first + site.distance_to(valley.start.position) / 331.0
    for i, time in times { expect time.is_near(first + F64(i) * tower.gap, 0.025) }
  }
}

// slow/every_valley.sh tries them all.
test "from a start, each bell in earshot is heard to strike its count, on time" {
  set_time_limit(120s)

  mixers = Mixers(44100.0)
  for number in 1..=last_number by 70 { expect_true_strokes(mixers, number) }
}

test "from the church's wall, its first stroke is heard, though it falls as the sound fades in" {
  set_time_limit(120s)

  (valley, mixers) = (Valley(1), Mixers(44100.0))
  listener = Listener { position: valley.village.church + at(Place.church.radius, 0.0) }
  for late in [0.0, 0.05, 0.1] {
    heard = [mixers.whole, mixers.without[Int(Tower.church)]].map(mixer => {
      listen(mixer, scene_of(valley), 4.0, time => Cue { time: late + time, listener, storm: 1.0 })
    })

    expect strokes_in(heard[0], heard[1], :church).size == 3
  }
}

type Break = pause | stall

// She walks on from the start, and the sound is broken at each of these times.
fn walk(mixer: Mixer, valley: Valley, kind: Break, breaks: [F64]) -> Heard {
  var journey = Journey(valley.start)

  // Either way, this stops just short of the next round.
  listen(mixer, scene_of(valley), if kind == :pause { 12.0 } else { 10.0 }, time => {
    shift = match kind {
      :pause => -breaks.sum(from => (time - from).clamp(0.0, 0.5))
      :stall => 0.4 * F64(breaks.count(from => from < time))
    }

    journey.advance(valley, Intent { walk: 1.0 }, time + shift - journey.time)
    Cue {
      time: journey.time,
      listener: journey.traveler,
      footfall: journey.footfalls.last(),
      storm: 1.0,
      is_paused: kind == :pause and breaks.any(from => from <= time < from + 0.5),
    }
  })
}

test "each bell keeps its count as she walks, with a pause or a stall in the middle of each peal" {
  set_time_limit(120s)

  (valley, mixers) = (Valley(1), Mixers(48000.0))
  for (kind, breaks) in [(Break.pause, [0.6, 5.9, 9.4]), (Break.stall, [1.7, 5.4, 7.4])] {
    whole = walk(mixers.whole, valley, kind, breaks)
    for tower in Tower.all {
      times = strokes_in(whole, walk(mixers.without[Int(tower)], valley, kind, breaks), tower)
      expect times.size == tower.strokes
      expect times[0] < breaks[Int(tower)] < times[times.size - 1]
    }
  }
}
