import ./vector { at, toward }

fn speed(sleigh: Sleigh, time: F64) -> F64 {
  sleigh.position(time).distance_to(sleigh.position(time + 0.01)) / 0.01
}

test "a sleigh starts from rest, trots to the far end and comes back" {
  sleigh = Sleigh(Road.through([at(0.0, 0.0), at(400.0, 0.0)]), 10.0, 0.0)
  expect speed(sleigh, 0.0) < 0.1
  expect speed(sleigh, 22.0).is_near(10.0, 0.01)
  expect sleigh.position(43.5).x.is_near(400.0, 0.1)
  expect sleigh.position(87.0).x.is_near(0.0, 0.1)
}

test "a sleigh is on its road, under its top speed and facing the way it goes" (tenths: u32) {
  road = Road.through([at(0.0, 0.0), at(150.0, 40.0), at(100.0, 300.0)])
  sleigh = Sleigh(road, 11.0, 0.3)
  time = F64(tenths) / 10.0
  expect road.distance_to(sleigh.position(time)) < 1e-6
  expect speed(sleigh, time) < 11.05

  moved = sleigh.position(time + 0.01) - sleigh.position(time)
  expect moved.dot(toward(sleigh.heading(time))) > 0.95 * moved.length() - 0.001
}
