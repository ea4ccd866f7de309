import math { pi }
import ./road { Road }
import ./vector { at }

test "a far bell is heard as it rang a second ago" {
  bell = Source { voice: :church_bell, motion: :fixed(at(0.0, 331.0)) }
  expect bell.heard_at(at(0.0, 0.0), 10.0, Wind {}).made_at.is_near(9.0, 0.001)
}

test "a sleigh is heard from where it was when the sound left it" (x: i8, y: i8, tenths: u16) {
  sleigh = Sleigh(Road.through([at(-200.0, 0.0), at(0.0, 60.0), at(200.0, 0.0)]), 12.0, 0.0)
  (point, time) = (at(F64(x), F64(y)), F64(tenths) / 10.0)
  arrival = Source { voice: :sleigh, motion: :driven(sleigh) }.heard_at(point, time, Wind {})
  was = sleigh.position(arrival.made_at)
  expect arrival.origin.distance_to(was) < 0.001
  expect was.distance_to(point).hypot(0.3).is_near((time - arrival.made_at) * 331.0, 0.001)
}

test "a west wind carries the mill farther east, and less far west" {
  wind = Wind { bearing: pi / 2.0, strength: 0.4 }
  for edge in [at(350.0, 0.0), at(-150.0, 0.0), at(0.0, 250.0), at(0.0, -250.0)] {
    expect is_audible(:mill, at(0.0, 0.0), edge * 0.99, wind)
    expect not is_audible(:mill, at(0.0, 0.0), edge * 1.01, wind)
  }
}

test "facing east, her left ear is to the north" {
  listener = Listener { position: at(5.0, 5.0), heading: pi / 2.0 }
  expect listener.ear(:left).distance_to(at(5.0, 5.11)) < 1e-9
  expect listener.angle_to(at(5.0, 50.0)).is_near(-pi / 2.0, 1e-9)
}
