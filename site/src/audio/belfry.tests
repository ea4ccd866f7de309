// These tests count the strokes that reach the headphones when the sound is interrupted.
import ../world/vector { at }
import ../world/voice { Voice }
import ./mixer { Cue }
import ./rig { alone, listen, mixer_at_each_rate }

test "the school strikes five, wherever in its peal the page jumps 0.4 seconds ahead" {
  mixer = mixer_at_each_rate()
  school = alone(:school_bell, at(0.0, 100.0))
  for step in 1..80 {
    heard = listen(mixer, school, 3.5, time => Cue {
      time: 7.4 + time + (if time > 0.033 * F64(step) { 0.4 } else { 0.0 }),
    })

    expect heard.left.onsets().size == 5
  }
}

test "a device that stalls all the time still gets every stroke" {
  mixer = mixer_at_each_rate()
  for (voice, start, strokes) in [
    (Voice.church_bell, 0.0, 3),
    (Voice.chapel_bell, 4.8, 2),
    (Voice.school_bell, 7.4, 5),
  ] {
    heard =
      listen(mixer, alone(voice, at(0.0, 30.0)), 4.5, time => Cue { time: start + 3.0 * time })
    expect heard.left.onsets().size == strokes
  }
}

test "sound that starts during a peal gives all of it late, or none of it" {
  mixer = mixer_at_each_rate()
  church = alone(:church_bell, at(0.0, 100.0))

  // The first stroke is 0.7 seconds overdue, so it falls as the sound fades in.
  late = listen(mixer, church, 5.0, time => Cue { time: 1.0 + time }).left
  expect late.onsets() == [0.02, 1.5, 3.0]

  missed = listen(mixer, church, 13.0, time => Cue { time: 2.0 + time }).left
  expect missed.between(0.0, 9.2).rms() == 0.0 and missed.onsets() == [9.3, 10.8, 12.3]
}
