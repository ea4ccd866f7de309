import ./vector { at }

test "a straight road is measured from its center line and its ends" {
  road = Road.through([at(0.0, 0.0), at(100.0, 0.0)])
  expect road.length().is_near(100.0, 1e-6)
  expect road.point_at(0.3).distance_to(at(30.0, 0.0)) < 1e-6
  expect road.distance_to(at(41.0, -9.0)).is_near(9.0, 1e-6)
  expect road.distance_to(at(103.0, 4.0)).is_near(5.0, 1e-6)
  expect road.covers(at(50.0, 3.4)) and not road.covers(at(50.0, 3.6))
}

test "a road that bends keeps its ends, and its legs are even" {
  road = Road.through([at(0.0, 0.0), at(100.0, 0.0), at(100.0, 300.0)])
  expect road.point_at(0.0) == at(0.0, 0.0)
  expect road.point_at(1.0).distance_to(at(100.0, 300.0)) < 1e-6

  // A leg that cuts across the bend is a little shorter than the rest.
  average = road.length() / F64(road.points.size - 1)
  for i in 1..road.points.size {
    expect road.points[i - 1].distance_to(road.points[i]).is_near(average, 0.15)
  }
}

test "any share at all gives a point on the road" (share: F64) {
  road = Road.through([at(0.0, 0.0), at(100.0, 0.0), at(100.0, 300.0)])
  expect road.distance_to(road.point_at(share)) < 1e-6
}
