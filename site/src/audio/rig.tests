// Runs a mixer as the page and the audio thread do, and keeps what the headphones would get.
import ../world/hearing { Listener, Source }
import ../world/vector { Vector }
import ../world/voice { Voice }
import ../world/wind { Wind }
import ./measure { Wave }
import ./mixer { Cue, Mixer, Scene }

// The test that calls this runs at the recordings' own rate, and at the two that most devices use.
pub fn mixer_at_each_rate() -> Mixer { Mixer(each(32000.0, 44100.0, 48000.0)) }

pub data Heard { left: Wave, right: Wave }

// Like the page, this sends a cue about sixty times a second.
pub fn listen(fresh: Mixer, scene: Scene, seconds: F64, cue_at: fn(F64) -> Cue) -> Heard {
  var mixer = copy fresh, block = List.filled(256, F32(0.0)), next_frame = 0.0
  var heard = Heard { left: Wave { rate: fresh.rate }, right: Wave { rate: fresh.rate } }
  mixer.obey(:play(scene, cue_at(0.0)))
  while heard.left.seconds() < seconds {
    if heard.left.seconds() >= next_frame {
      mixer.obey(:follow(cue_at(heard.left.seconds())))
      next_frame += 1.0 / 60.0
    }

    mixer.fill(edit block)
    for frame in 0..128 {
      heard.left.samples.push(F64(block[2 * frame]))
      heard.right.samples.push(F64(block[2 * frame + 1]))
    }
  }

  heard
}

pub fn alone(voice: Voice, position: Vector, wind: Wind = Wind {}) -> Scene {
  Scene { sources: [Source { voice, motion: :fixed(position) }], wind }
}

// She starts to listen just as the scene's bell is struck, if it has one.
pub fn stand(
  mixer: Mixer,
  scene: Scene,
  seconds: F64,
  heading: F64 = 0.0,
  storm: F64 = 0.0,
) -> Heard {
  first_ms = scene.sources.filter_map(source => source.voice.bell).first()?.first_ms else 0
  start = F64(first_ms) / 1000.0
  listener = Listener { heading }
  listen(mixer, scene, seconds, time => Cue { time: start + time, listener, storm })
}
