// These tests count the strokes that reach the headphones when the sound is interrupted.
import ../world/bell { Bell }
import ../world/vector { at }
import ../world/voice { Voice }
import ./mixer { Cue, Mixer }
import ./rig { alone, listen, mixer_at_each_rate }

test "the school strikes five, wherever in its peal the page jumps 0.4 seconds ahead" {
  mixer = mixer_at_each_rate()
  school = alone(:school_bell, at(0.0, 100.0))
  for step in 1..80 {
    heard = listen(mixer, school, 3.5, time => Cue {
      time: 7.4 + time + (if time > 0.033 * F64(step) { 0.4 } else { 0.0 }),
    })

    expect heard.left.onsets().size == 5
  }
}

test "a device that stalls all the time still gets every stroke" {
  mixer = mixer_at_each_rate()
  for (voice, start, strokes) in [
    (Voice.church_bell, 0.0, 3),
    (Voice.chapel_bell, 4.8, 2),
    (Voice.school_bell, 7.4, 5),
  ] {
    heard =
      listen(mixer, alone(voice, at(0.0, 30.0)), 4.5, time => Cue { time: start + 3.0 * time })
    expect heard.left.onsets().size == strokes
  }
}

test "sound that starts during a peal gives all of it late, or none of it" {
  mixer = mixer_at_each_rate()
  church = alone(:church_bell, at(0.0, 100.0))

  // The first stroke is 0.7 seconds overdue, so it falls as the sound fades in.
  late = listen(mixer, church, 5.0, time => Cue { time: 1.0 + time }).left
  expect late.onsets() == [0.02, 1.5, 3.0]

  missed = listen(mixer, church, 13.0, time => Cue { time: 2.0 + time }).left
  expect missed.between(0.0, 9.2).rms() == 0.0 and missed.onsets() == [9.3, 10.8, 12.3]
}

test "the school strikes five across a pause, even if the page's clock is off the mixer's" {
  (mixer, school) = (Mixer(48000.0), alone(:school_bell, at(0.0, 100.0)))
  drift = each(-1.5, -0.2, 0.0, 0.25)
  for step in 1..80 {
    paused_at = 0.033 * F64(step)
    heard = listen(mixer, school, 5.5, time => Cue {
      time: 7.4 + (if time < paused_at { time } else { max(time - 1.0, paused_at) + drift }),
      is_paused: paused_at <= time < paused_at + 1.0,
    })

    expect heard.left.onsets().size == 5
    expect heard.left.between(paused_at + 0.2, paused_at + 1.0).rms() == 0.0
  }
}

// Some milliseconds after the last mishap, the page pauses for a while and then its clock jumps.
// Either can be next to nothing.
type Wait = Int where 0 <= it <= 3000
type Pause = Int where 0 <= it <= 1000
type Jump = Int where -12000 <= it <= 12000
data Mishap { wait_ms: Wait, pause_ms: Pause, jump_ms: Jump }
type Mishaps = List<Mishap> where it.size <= 6

// The page's cue at a time, and how long it has been paused for by then.
fn page_at(mishaps: [Mishap], time: F64) -> (Cue, F64) {
  var reached = 0.0, paused = 0.0, jumped = 0.0
  for mishap in mishaps {
    (from, length) = (reached + F64(mishap.wait_ms) / 1000.0, F64(mishap.pause_ms) / 1000.0)
    if time < from { break }
    if time < from + length {
      return (Cue { time: from - paused + jumped, is_paused: true }, paused + time - from)
    }

    (reached, paused) = (from + length, paused + length)
    jumped += F64(mishap.jump_ms) / 1000.0
  }

  (Cue { time: time - paused + jumped }, paused)
}

test "through any pauses and jumps, the strokes between two rests are the bell's count" (
  bell: Bell,
  mishaps: Mishaps,
) {
  set_time_limit(120s)

  voice = Voice.all.first_where(each => each.bell == bell) else panic("every bell has a voice")
  start = F64(bell.first_ms) / 1000.0

  calm_from = F64(mishaps.sum(mishap => mishap.wait_ms + mishap.pause_ms)) / 1000.0
  heard = listen(Mixer(44100.0), alone(voice, at(0.0, 30.0)), calm_from + 20.0, time => {
    cue = page_at(mishaps, time).0
    Cue { ..cue, time: start + cue.time }
  })

  onsets = heard.left.onsets()
  strokes = onsets.map(time => time - page_at(mishaps, time).1)
  for i in 1..strokes.size {
    expect (strokes[i] - strokes[i - 1] > 2.2) == (i % bell.strokes == 0)
  }

  // However that leaves the clock, the bell goes on ringing.
  expect onsets.count(time => time >= calm_from) >= bell.strokes
}
