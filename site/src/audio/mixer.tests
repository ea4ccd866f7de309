// These tests listen to the samples that the headphones would get.
import math { pi }
import ../world/hearing { is_audible }
import ../world/road { Road }
import ../world/sleigh { Sleigh }
import ../world/vector { at, toward }
import ../world/village { Ground, landmarks }
import ./lesson { Lesson }
import ./measure { Wave }
import ./rig { Heard, alone, listen, mixer_at_each_rate, stand }

// By how many samples the left ear is behind the right.
fn lag_of(heard: Heard) -> Int? {
  (left, right, size) = (heard.left.samples, heard.right.samples, heard.left.samples.size)
  likeness =
    List.filled_by(81, shift => math.dot(left[shift..size - 80 + shift], right[40..size - 40]))
  (try likeness.find(try likeness.max())) - 40
}

// The strongest whole frequency within 5% of this one.
fn pitch_near(wave: Wave, hertz: Int) -> Int? {
  List.filled_by(hertz / 10, i => hertz - hertz / 20 + i).max_by(each => wave.strength(F64(each)))
}

test "a bell 331 meters away is heard a second late, with all its strokes" {
  mixer = mixer_at_each_rate()
  heard = stand(mixer, alone(:church_bell, at(0.0, 331.0)), 9.0)
  expect heard.left.onsets() == [1.0, 2.5, 4.0]
}

test "a sound reaches the nearer ear first, by as much as its angle says" {
  mixer = mixer_at_each_rate()

  // Sound crosses her 22 cm in 21.3, 29.3 or 31.9 samples, and the lag is that times the sine of
  // the angle. In the head's shadow, the filter holds the far ear back by up to a sample more.
  lags = match mixer.rate.to_int_clamped(0) {
    32000 => [22, 15, 0, -9, -22]
    44100 => [30, 21, 0, -13, -30]
    else => [33, 23, 0, -14, -33]
  }

  for i, degrees in [90.0, 45.0, 0.0, -25.0, -90.0] {
    heard = stand(mixer, alone(:sleigh, toward(degrees.to_radians()) * 40.0), 0.5)
    expect lag_of(heard) == lags[i]
  }
}

test "turning her head moves a bell from one ear to the other, and dulls it when it's behind" {
  mixer = mixer_at_each_rate()
  east = alone(:chapel_bell, at(100.0, 0.0))
  (north, south) = (stand(mixer, east, 1.0), stand(mixer, east, 1.0, heading: pi))
  expect north.right.rms() > 2.0 * north.left.rms()
  expect south.left.rms() > 2.0 * south.right.rms()

  (facing, away) =
    (stand(mixer, east, 1.0, heading: pi / 2.0), stand(mixer, east, 1.0, heading: -pi / 2.0))
  expect facing.left.rms().is_near(facing.right.rms(), 1e-6)
  expect away.left.brightness() < 0.8 * facing.left.brightness()

  turning = listen(mixer, east, 2.0, time => Cue {
    time: 4.8 + time,
    listener: Listener { heading: min(time, 1.0) * pi },
  })

  expect turning.left.between(1.3, 2.0).rms() > 2.0 * turning.right.between(1.3, 2.0).rms()
}

test "a passing sleigh's bells are sharp as it comes, and flat as it goes" {
  mixer = mixer_at_each_rate()

  // Jolts spread the lowest bell's pitch a little, and it's strongest at 1761 Hz. At 12 m/s that
  // becomes 1761 × 331 / (331 ∓ 12). The sleigh passes her after about 4.6 seconds.
  sleigh = Sleigh(Road.through([at(-500.0, 2.0), at(500.0, 2.0)]), 12.0, 0.225)
  heard = stand(mixer, Scene { sources: [Source { voice: :sleigh, motion: :driven(sleigh) }] }, 9.0)
  still = stand(mixer, alone(:sleigh, at(0.0, 2.0)), 3.0)
  expect pitch_near(still.left, 1760) == 1761
  expect pitch_near(heard.left.between(0.0, 3.0), 1760) == 1827
  expect pitch_near(heard.right.between(6.0, 9.0), 1760) == 1699
}

test "her own walking shifts a bell's pitch too" {
  mixer = mixer_at_each_rate()

  // At 4.2 m/s, the bell's 784 Hz becomes 784 × (331 + 4.2) / 331.
  school = alone(:school_bell, at(0.0, 200.0))
  heard = listen(mixer, school, 1.1, time => Cue {
    time: 7.4 + time,
    listener: Listener { position: at(0.0, 4.2 * time) },
  })

  expect pitch_near(heard.left.between(0.6, 1.1), 784) == 794
}

test "the mill is heard from 300 meters downwind, but not from as far upwind" {
  mixer = mixer_at_each_rate()
  wind = Wind { bearing: 0.0, strength: 0.3 }
  expect stand(mixer, alone(:mill, at(0.0, -300.0), wind: wind), 4.0).left.rms() > 0.003
  expect stand(mixer, alone(:mill, at(0.0, 300.0), wind: wind), 4.0).left.rms() == 0.0
}

test "the wind is louder in the windward ear" {
  mixer = mixer_at_each_rate()
  from_west = stand(mixer, Scene { wind: Wind { bearing: pi / 2.0 } }, 2.0, storm: 1.0)
  expect from_west.left.rms() > 2.0 * from_west.right.rms()
}

test "the wind is as loud and as bright on any device" {
  usual = stand(Mixer(48000.0), Scene {}, 6.0, storm: 1.0).left
  for rate in [32000.0, 44100.0, 96000.0] {
    wind = stand(Mixer(rate), Scene {}, 6.0, storm: 1.0).left
    expect (wind.rms() / usual.rms()).is_near(1.0, 0.05)
    expect (wind.brightness() / usual.brightness()).is_near(1.0, 0.05)
  }
}

test "a landmark that only just counts as heard is still louder than the hardest gust" {
  mixer = mixer_at_each_rate()
  gale = stand(mixer, Scene {}, 30.0, storm: 1.0).left.slope().loudest()
  for place in landmarks {
    edge = at(0.0, 0.995 * place.voice.reach)
    expect is_audible(place.voice, edge, Vector {}, Wind {})
    expect stand(mixer, alone(place.voice, edge), 5.0).left.slope().loudest() > gale
  }
}

fn step_on(mixer: Mixer, ground: Ground) -> Wave {
  footfall = Footfall { number: 3, time: 0.5, stance: Listener {}, ground }
  listen(mixer, Scene {}, 3.0, time => Cue {
    time,
    footfall: if time < 0.5 { none } else { footfall },
  }).left
}

test "a step sounds once, and like its ground" {
  mixer = mixer_at_each_rate()
  (road, snow) = (step_on(mixer, :road), step_on(mixer, :snow))
  expect road.brightness() > 1.3 * snow.brightness()
  for wave in [road, snow] {
    expect wave.between(0.5, 1.0).rms() > 0.003
    expect wave.between(0.0, 0.5).rms() == 0.0 and wave.between(1.0, 3.0).rms() == 0.0
  }
}

test "her steps come from under her, wherever she is, left foot and right in turn" {
  mixer = mixer_at_each_rate()
  stance = Listener { position: at(-150.0, 90.0), heading: 2.0 }
  for number in 1..=4 {
    footfall = Footfall { number, time: 0.1, stance, ground: :road }
    heard = listen(mixer, Scene {}, 0.6, time => Cue {
      time,
      listener: stance,
      footfall: if time < 0.1 { none } else { footfall },
    })

    (left, right) = (heard.left.rms(), heard.right.rms())
    (near, far) = if number % 2 == 1 { (left, right) } else { (right, left) }
    expect far > 0.003 and 1.1 * far < near < 1.4 * far
  }
}

test "a stale cue adds no stroke, and stalled sound catches up with the page" {
  mixer = mixer_at_each_rate()
  church = alone(:church_bell, at(0.0, 331.0))
  stale =
    listen(mixer, church, 9.0, time => Cue { time: if 1.2 < time < 2.0 { 0.5 } else { time } })
  expect stale.left.onsets() == [1.0, 2.5, 4.0]

  // The page is suddenly seven seconds ahead, so peals are due at 5 and 16, and not at 12. The one
  // at 5 is left out, since it would run on from the last and make six strokes.
  stalled =
    listen(mixer, church, 17.0, time => Cue { time: if time > 4.5 { time + 7.0 } else { time } })
  expect stalled.left.onsets().size == 4
  expect stalled.left.onsets()[3].is_near(16.0, 0.03)

  // After a proper rest, the very next peal is on time.
  rested =
    listen(mixer, church, 9.0, time => Cue { time: if time > 6.5 { time + 4.0 } else { time } })
  expect (rested.left.onsets().last() else 0.0).is_near(8.0, 0.03)
}

test "a pause or a change of scene fades a bell out at its own pitch" {
  cue = Cue { time: 7.4, listener: Listener { position: at(0.0, 200.0) } }
  order = each(Order.follow(Cue { ..cue, is_paused: true }), Order.play(Scene {}, Cue {}))
  var mixer = mixer_at_each_rate(), block = List.filled(256, F32(0.0))
  var wave = Wave { rate: mixer.rate }
  mixer.obey(:play(alone(:school_bell, at(0.0, 230.0)), cue))
  while wave.seconds() < 0.4 {
    if wave.seconds() >= 0.3 { mixer.obey(order) }
    mixer.fill(edit block)
    for frame in 0..128 { wave.samples.push(F64(block[2 * frame])) }
  }

  expect wave.between(0.3, 0.34).strength(784.0) > 0.4 * wave.between(0.26, 0.3).strength(784.0)
  expect wave.between(0.35, 0.4).rms() == 0.0
}

fn attend(mixer: Mixer, voice: Voice) -> Heard {
  shown = Lesson(voice)
  listen(mixer, shown.scene, F64(shown.length.ms()) / 1000.0, time => Cue {
    time: shown.start + time,
  })
}

test "a bell's lesson is one whole peal, and the sleigh's goes from left to right" {
  mixer = mixer_at_each_rate()
  for (voice, strokes) in [(Voice.church_bell, 3), (Voice.chapel_bell, 2), (Voice.school_bell, 5)] {
    expect attend(mixer, voice).left.onsets().size == strokes
  }

  heard = attend(mixer, :sleigh)
  expect heard.left.between(0.0, 3.0).rms() > 2.0 * heard.right.between(0.0, 3.0).rms()
  expect heard.right.between(6.0, 9.0).rms() > 2.0 * heard.left.between(6.0, 9.0).rms()
}

test "the page can fade the valley out for good" {
  mixer = mixer_at_each_rate()
  heard = listen(mixer, alone(:mill, at(0.0, 30.0)), 3.0, time => Cue { time, volume: 1.0 - time })
  expect heard.left.between(0.0, 1.0).rms() > 0.003 and heard.left.between(1.1, 3.0).rms() == 0.0
}
