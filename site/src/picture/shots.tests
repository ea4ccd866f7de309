import ../world/village { half_height, half_width }

fn agree(one: Camera, other: Camera, ground: Vector) -> Bool? {
  (a, b) = (try one.project(above(ground, 0.0)), try other.project(above(ground, 0.0)))
  at(a.x, a.y).distance_to(at(b.x, b.y)) < 0.01
}

test "the camera rises from her eyes to just where her track is drawn from" (degrees: i16) {
  traveler = Listener { position: at(120.0, -80.0), heading: F64(degrees).to_radians() }
  (screen, ahead) = (at(1280.0, 800.0), traveler.position + toward(traveler.heading) * 5.0)
  goal = overlook(screen, 200.0, each([], [at(350.0, -260.0)]))
  first = clearing(traveler, screen, goal, 0.0).camera
  last = clearing(traveler, screen, goal, 1.0).camera
  expect agree(first, whiteout(traveler, screen).camera, ahead) == true
  expect agree(last, goal, ahead) == true
}

type Side = Int where 320 <= it <= 4000
type Percent = Int where 0 <= it <= 80

test "with no marks, the whole floor of the valley is in the window and above the summary" (
  width: Side,
  height: Side,
  share: Percent,
) {
  (screen, covered) = (at(F64(width), F64(height)), F64(height * share) / 100.0)
  camera = overlook(screen, covered, [])
  for degrees in 0..360 by 10 {
    way = toward(F64(degrees).to_radians())
    pixel = pixel_of(camera, at(way.x * half_width, way.y * half_height))
    expect 0.0 < pixel.x < screen.x and 0.0 < pixel.y < screen.y - covered
  }
}

test "the valley is drawn no smaller for marks that already have room" {
  (screen, marks) = (at(390.0, 844.0), [Vector {}, at(-200.0, 0.0), at(0.0, 250.0)])
  expect overlook(screen, 200.0, marks).stance == overlook(screen, 200.0, []).stance
}

type Across = Int where -365 <= it <= 365
type Up = Int where -275 <= it <= 275

test "a mark anywhere on the map has room for its figure, in the window and above the summary" (
  width: Side,
  height: Side,
  share: Percent,
  places: List<(Across, Up)>,
) {
  (screen, covered) = (at(F64(width), F64(height)), F64(height * share) / 100.0)
  marks = places.map(((x, y)) => at(F64(x), F64(y)))
  camera = overlook(screen, covered, marks)
  for mark in marks {
    pixel = pixel_of(camera, mark)
    expect 39.9 < pixel.x < screen.x - 39.9 and 29.9 < pixel.y < screen.y - covered - 7.9
  }
}
