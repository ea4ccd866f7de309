import math { pi }
import ./vector { at }

test "a far bell's strokes are counted as they arrive, and not as they're struck" {
  valley = Valley(1)
  listener = Listener { position: valley.village.church + at(-165.5, 0.0) }
  for (time, strokes) in [
    (0.45, 0), (0.55, 1), (1.95, 1), (2.05, 2), (10.0, 3), (11.0, 0), (11.6, 1),
  ] {
    church = captions_for(valley, listener, time)[0]
    expect church.voice == :church_bell and church.strokes == strokes
    expect church.angle.is_near(pi / 2.0, 1e-9)
  }
}

test "the fiddle has a caption 100 meters downwind, but not as far upwind" {
  valley = Valley(1)
  for (east, is_heard) in [(-100.0, true), (100.0, false)] {
    listener = Listener { position: valley.village.inn + at(east, 0.0) }
    expect captions_for(valley, listener, 0.0).any(each => each.voice == :fiddle) == is_heard
  }
}
