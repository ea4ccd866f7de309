// These tests check that what counts as heard from a start really stands out in the samples.
import math { tau }
import ../world/hearing { Listener, is_audible }
import ../world/valley { Number, Valley }
import ../world/vector { Vector, toward }
import ../world/village { landmarks }
import ../world/wind { Wind, gust }
import ./mixer { Cue, Mixer, Scene }
import ./rig { Heard, alone, listen, mixer_at_each_rate, stand }

// The strongest partials of the three bells, and the mill's timbers.
const pitches = [392.0, 730.0, 880.0, 1260.0, 1568.0, 2150.0, 3400.0]

// The loudest tenth of a second in each band of each ear.
fn in_bands(heard: Heard) -> List<F64> {
  [heard.left, heard.right].flat_map(ear => pitches.map(hertz => ear.band(hertz).loudest()))
}

// The same for each ear's whole sound, weighted toward the high pitches.
fn overall(heard: Heard) -> List<F64> {
  [heard.left.slope().loudest(), heard.right.slope().loudest()]
}

// How many times louder than the noise a sound is, wherever it stands out most.
fn margin(sound: [F64], noise: [F64]) -> F64 {
  List.filled_by(sound.size, i => sound[i] / noise[i]).max() else 0.0
}

// The three seconds around the worst moment of a walk's first five minutes.
fn at_worst(mixer: Mixer, scene: Scene, cue: Cue, badness: fn(F64) -> F64) -> Heard {
  worst = List.filled_by(1200, i => F64(i) / 4.0).max_by(badness) else 0.0
  listen(mixer, scene, 3.0, time => Cue { ..cue, time: worst - 1.5 + time })
}

fn hardest_gust(mixer: Mixer, wind: Wind, listener: Listener) -> Heard {
  at_worst(mixer, Scene { wind }, Cue { listener, storm: 1.0 }, gust)
}

fn loudest_sleighs(mixer: Mixer, valley: Valley) -> Heard {
  sources = valley.sources().filter(source => source.voice == :sleigh)
  at_worst(mixer, Scene { sources, wind: valley.wind }, Cue { listener: valley.start }, time => {
    sources.sum(each => each.heard_at(valley.start.position, time, valley.wind).gain.pow(2.0))
  })
}

test "a landmark that only just counts is above the hardest gust in its band, from any side" {
  set_time_limit(120s)

  mixer = mixer_at_each_rate()
  ways = List.filled_by(8, i => tau * F64(i) / 8.0)
  gusts = ways.map(bearing => in_bands(hardest_gust(mixer, Wind { bearing }, Listener {})))
  for place in landmarks {
    for way in ways {
      edge = toward(way) * (0.995 * place.voice.reach)
      expect is_audible(place.voice, edge, Vector {}, Wind {})
      sound = in_bands(stand(mixer, alone(place.voice, edge), 4.0))
      for noise in gusts { expect margin(sound, noise) > 1.0 }
    }
  }
}

// Of the landmarks that count as heard from the start, two have to stand out, as
// she's first facing: above the hardest gust overall, and in a band of their own at twice that gust
// and the loudest sleighs together.
pub fn expect_a_clear_start(mixer: Mixer, number: Number) {
  valley = Valley(number)
  gale = hardest_gust(mixer, valley.wind, valley.start)
  (wind, sleighs) = (in_bands(gale), in_bands(loudest_sleighs(mixer, valley)))
  noise = List.filled_by(wind.size, i => wind[i].hypot(sleighs[i]))
  clear = landmarks.count(place => {
    site = valley.village.site(place)
    if not is_audible(place.voice, site, valley.start.position, valley.wind) { return false }
    first = F64(place.voice.bell?.first_ms else 0) / 1000.0
    sound = listen(mixer, alone(place.voice, site, wind: valley.wind), 4.0, time => Cue {
      time: first + time,
      listener: valley.start,
    })

    margin(overall(sound), overall(gale)) > 1.0 and margin(in_bands(sound), noise) > 2.0
  })

  expect (number, min(clear, 2)) == (number, 2)
}

// slow/every_valley.sh tries all the others.
test "two landmarks stand out at the starts where that's hardest" {
  set_time_limit(120s)

  mixer = mixer_at_each_rate()
  for number in [55, 473, 536, 657] { expect_a_clear_start(mixer, number) }
}

test "two landmarks stand out at any start" (number: Number) {
  set_time_limit(120s)

  expect_a_clear_start(Mixer(48000.0), number)
}
