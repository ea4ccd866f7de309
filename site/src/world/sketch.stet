// The village map was drawn by hand, so everything on it is a little out of place. Its units are
// about a meter, and its y runs down the page, which is south.
import math { tau }
import ./vector { Vector, at }

fn slip(point: Vector) -> Vector {
  at(
    8.0 * (point.y / 61.0 + 1.0).sin() + 1.5 * (point.y / 8.0).sin(),
    8.0 * (point.x / 73.0 + 2.0).sin() + 1.5 * (point.x / 9.0).sin(),
  )
}

pub fn to_map(point: Vector) -> Vector {
  drawn = point + slip(point)
  at(drawn.x, -drawn.y)
}

// The slip changes slowly from place to place, so each round comes nearer to undoing it.
pub fn from_map(mark: Vector) -> Vector {
  drawn = at(mark.x, -mark.y)
  var point = drawn
  for _ in 0..8 { point = drawn - slip(point) }
  point
}

// Which of eight directions a bearing is nearest to, counting clockwise from 0.
pub fn octant(bearing: F64) -> Int {
  (8.0 * bearing / tau).round().floor_mod(8.0).to_int_clamped(0, 7)
}

type CompassPoint = north | northeast | east | southeast | south | southwest | west | northwest

pub fn compass_name(bearing: F64) -> Text { CompassPoint.all[octant(bearing)].name }

expect compass_name(-0.1) == "north" and compass_name(tau * 1.375) == "southeast"

test "the map is never more than 14 meters out" (x: i16, y: i16) {
  expect to_map(at(F64(x), F64(y))).distance_to(at(F64(x), -F64(y))) < 14.0
}

test "a mark on the map stands for the place that's drawn there" (x: i16, y: i16) {
  point = at(F64(x), F64(y))
  expect from_map(to_map(point)).distance_to(point) < 0.01
}
