// These tests listen to the samples that the headphones would get.
import math { pi }
import ../world/hearing { is_audible }
import ../world/road { Road }
import ../world/sleigh { Sleigh }
import ../world/vector { at, toward }
import ../world/village { Ground, landmarks }
import ./lesson { Lesson }
import ./measure { brightness, onsets, rate, rms, strength }

data Heard { left: List<F64> = [], right: List<F64> = [] }

// Like the page, this sends a cue about sixty times a second.
fn listen(scene: Scene, seconds: F64, cue_at: fn(F64) -> Cue) -> Heard {
  var mixer = Mixer(rate), heard = Heard {}, block = List.filled(256, F32(0.0))
  mixer.play(scene, cue_at(0.0))
  while F64(heard.left.size) < seconds * rate {
    if heard.left.size % 512 == 0 { mixer.follow(cue_at(F64(heard.left.size) / rate)) }
    mixer.fill(edit block)
    for frame in 0..128 {
      heard.left.push(F64(block[2 * frame]))
      heard.right.push(F64(block[2 * frame + 1]))
    }
  }

  heard
}

fn alone(voice: Voice, position: Vector, wind: Wind = Wind {}) -> Scene {
  Scene { sources: [Source { voice, motion: :fixed(position) }], wind }
}

// She starts to listen just as the scene's bell is struck, if it has one.
fn stand(scene: Scene, seconds: F64, heading: F64 = 0.0, storm: F64 = 0.0) -> Heard {
  first_ms = scene.sources.filter_map(source => source.voice.bell).first()?.first_ms else 0
  start = F64(first_ms) / 1000.0
  listen(scene, seconds, time => Cue { time: start + time, listener: Listener { heading }, storm })
}

fn between(wave: [F64], from: F64, to: F64) -> [F64] {
  wave[(from * rate).to_int_clamped(0, wave.size)..(to * rate).to_int_clamped(0, wave.size)]
}

// By how many samples the left ear is behind the right.
fn Heard.lag(self) -> Int? {
  likeness = List.filled_by(
    61,
    shift => math.dot(@left[shift..@left.size - 60 + shift], @right[30..@right.size - 30]),
  )
  (try likeness.find(try likeness.max())) - 30
}

// The strongest whole frequency within 5% of this one.
fn pitch_near(wave: [F64], hertz: Int) -> Int? {
  List.filled_by(hertz / 10, i => hertz - hertz / 20 + i).max_by(each => strength(wave, F64(each)))
}

test "a bell 331 meters away is heard a second late, with all its strokes" {
  heard = stand(alone(:church_bell, at(0.0, 331.0)), 9.0)
  expect onsets(heard.left) == [1.0, 2.5, 4.0]
}

test "a sound reaches the nearer ear first, by as much as its angle says" {
  // Sound crosses her 22 cm in 21.3 samples, and the lag is that times the sine of the angle.
  // In the head's full shadow, the filter holds the far ear back by most of a sample more.
  for (degrees, lag) in [(90.0, 22), (45.0, 15), (0.0, 0), (-25.0, -9), (-90.0, -22)] {
    heard = stand(alone(:sleigh, toward(degrees.to_radians()) * 40.0), 0.5)
    expect heard.lag() == lag
  }
}

test "turning her head moves a bell from one ear to the other, and dulls it when it's behind" {
  east = alone(:chapel_bell, at(100.0, 0.0))
  (north, south) = (stand(east, 1.0), stand(east, 1.0, heading: pi))
  expect rms(north.right) > 2.0 * rms(north.left)
  expect rms(south.left) > 2.0 * rms(south.right)

  (facing, away) = (stand(east, 1.0, heading: pi / 2.0), stand(east, 1.0, heading: -pi / 2.0))
  expect rms(facing.left).is_near(rms(facing.right), 1e-6)
  expect brightness(away.left) < 0.8 * brightness(facing.left)

  turning = listen(east, 2.0, time => Cue {
    time: 4.8 + time,
    listener: Listener { heading: min(time, 1.0) * pi },
  })

  expect rms(between(turning.left, 1.3, 2.0)) > 2.0 * rms(between(turning.right, 1.3, 2.0))
}

test "a passing sleigh's bells are sharp as it comes, and flat as it goes" {
  // Jolts spread the lowest bell's pitch a little, and it's strongest at 1761 Hz. At 12 m/s that
  // becomes 1761 × 331 / (331 ∓ 12). The sleigh passes her after about 4.6 seconds.
  sleigh = Sleigh(Road.through([at(-500.0, 2.0), at(500.0, 2.0)]), 12.0, 0.225)
  heard = stand(Scene { sources: [Source { voice: :sleigh, motion: :driven(sleigh) }] }, 9.0)
  still = stand(alone(:sleigh, at(0.0, 2.0)), 3.0)
  expect pitch_near(still.left, 1760) == 1761
  expect pitch_near(between(heard.left, 0.0, 3.0), 1760) == 1827
  expect pitch_near(between(heard.right, 6.0, 9.0), 1760) == 1699
}

test "her own walking shifts a bell's pitch too" {
  // At 4.2 m/s, the bell's 784 Hz becomes 784 × (331 + 4.2) / 331.
  school = alone(:school_bell, at(0.0, 200.0))
  heard = listen(school, 1.1, time => Cue {
    time: 7.4 + time,
    listener: Listener { position: at(0.0, 4.2 * time) },
  })

  expect pitch_near(between(heard.left, 0.6, 1.1), 784) == 794
}

test "the mill is heard from 300 meters downwind, but not from as far upwind" {
  wind = Wind { bearing: 0.0, strength: 0.3 }
  expect rms(stand(alone(:mill, at(0.0, -300.0), wind: wind), 4.0).left) > 0.003
  expect rms(stand(alone(:mill, at(0.0, 300.0), wind: wind), 4.0).left) == 0.0
}

test "the wind is louder in the windward ear" {
  from_west = stand(Scene { wind: Wind { bearing: pi / 2.0 } }, 2.0, storm: 1.0)
  expect rms(from_west.left) > 2.0 * rms(from_west.right)
}

// The loudest tenth of a second, weighted toward the high pitches, as hearing is.
fn loudest(wave: [F64]) -> F64 {
  wave.chunks(3200)
      .map(part => rms(List.filled_by(part.size - 1, i => part[i + 1] - part[i])))
      .max()
    else 0.0
}

test "a landmark that only just counts as heard is still louder than the hardest gust" {
  gale = loudest(stand(Scene {}, 30.0, storm: 1.0).left)
  for place in landmarks {
    edge = at(0.0, 0.995 * place.voice.reach)
    expect is_audible(place.voice, edge, Vector {}, Wind {})
    expect loudest(stand(alone(place.voice, edge), 5.0).left) > gale
  }
}

fn step_on(ground: Ground) -> List<F64> {
  footfall = Footfall { number: 3, time: 0.5, stance: Listener {}, ground }
  listen(Scene {}, 3.0, time => Cue {
    time,
    footfall: if time < 0.5 { none } else { footfall },
  }).left
}

test "a step sounds once, and like its ground" {
  (road, snow) = (step_on(:road), step_on(:snow))
  expect brightness(road) > 1.3 * brightness(snow)
  for wave in [road, snow] {
    expect rms(between(wave, 0.5, 1.0)) > 0.003
    expect rms(between(wave, 0.0, 0.5)) == 0.0 and rms(between(wave, 1.0, 3.0)) == 0.0
  }
}

test "a stale cue adds no stroke, and stalled sound catches up with the page" {
  church = alone(:church_bell, at(0.0, 331.0))
  stale = listen(church, 9.0, time => Cue { time: if 1.2 < time < 2.0 { 0.5 } else { time } })
  expect onsets(stale.left) == [1.0, 2.5, 4.0]

  // The page is suddenly seven seconds ahead, so the next peal arrives at 5 and not at 12.
  stalled = listen(church, 6.0, time => Cue { time: if time > 4.5 { time + 7.0 } else { time } })
  expect (onsets(stalled.left).last() else 0.0).is_near(5.0, 0.03)
}

test "a pause fades a bell out at its own pitch" {
  var mixer = Mixer(rate), block = List.filled(256, F32(0.0)), wave = List<F64>()
  mixer.play(alone(:school_bell, at(0.0, 230.0)), Cue {
    time: 7.4,
    listener: Listener { position: at(0.0, 200.0) },
  })

  for count in 0..100 {
    if count == 75 { mixer.play(Scene {}, Cue {}) }
    mixer.fill(edit block)
    for frame in 0..128 { wave.push(F64(block[2 * frame])) }
  }

  expect strength(between(wave, 0.3, 0.34), 784.0) > 0.4 * strength(between(wave, 0.26, 0.3), 784.0)
  expect rms(between(wave, 0.35, 0.4)) == 0.0
}

fn attend(voice: Voice) -> Heard {
  shown = Lesson(voice)
  listen(shown.scene, F64(shown.length.ms()) / 1000.0, time => Cue { time: shown.start + time })
}

test "a bell's lesson is one whole peal, and the sleigh's goes from left to right" {
  for (voice, strokes) in [(Voice.church_bell, 3), (Voice.chapel_bell, 2), (Voice.school_bell, 5)] {
    expect onsets(attend(voice).left).size == strokes
  }

  heard = attend(:sleigh)
  expect rms(between(heard.left, 0.0, 3.0)) > 2.0 * rms(between(heard.right, 0.0, 3.0))
  expect rms(between(heard.right, 6.0, 9.0)) > 2.0 * rms(between(heard.left, 6.0, 9.0))
}

test "the page can fade the valley out for good" {
  heard = listen(alone(:mill, at(0.0, 30.0)), 3.0, time => Cue { time, volume: 1.0 - time })
  expect rms(between(heard.left, 0.0, 1.0)) > 0.003 and rms(between(heard.left, 1.1, 3.0)) == 0.0
}
