import ./camera { above }

fn agree(one: Camera, other: Camera, ground: Vector) -> Bool? {
  (a, b) = (try one.project(above(ground, 0.0)), try other.project(above(ground, 0.0)))
  at(a.x, a.y).distance_to(at(b.x, b.y)) < 0.01
}

test "the camera rises from her eyes to just where her track is drawn from" (degrees: i16) {
  traveler = Listener { position: at(120.0, -80.0), heading: F64(degrees).to_radians() }
  (screen, ahead) = (at(1280.0, 800.0), traveler.position + toward(traveler.heading) * 5.0)
  first = clearing(traveler, screen, 200.0, 0.0).camera
  last = clearing(traveler, screen, 200.0, 1.0).camera
  expect agree(first, whiteout(traveler, screen).camera, ahead) == true
  expect agree(last, overlook(screen, 200.0), ahead) == true
}
