// Positions and directions on the valley's floor. Lengths are in meters, x runs east and y runs
// north. A bearing is in radians, clockwise from north.
import math { pi, tau }

pub data Vector { x: F64 = 0.0, y: F64 = 0.0 }
pub Vector is vector

pub fn at(x: F64, y: F64) -> Vector { Vector { x, y } }

// One meter along a bearing.
pub fn toward(bearing: F64) -> Vector { at(bearing.sin(), bearing.cos()) }

pub fn Vector.dot(self, other: Vector) -> F64 { @x * other.x + @y * other.y }
pub fn Vector.length(self) -> F64 { @dot(self).sqrt() }
pub fn Vector.distance_to(self, other: Vector) -> F64 { (other - self).length() }
pub fn Vector.bearing_to(self, other: Vector) -> F64 { (other.x - @x).atan2(other.y - @y) }
pub fn Vector.turned_right(self) -> Vector { at(@y, -@x) }

// The point that's a share of the way from here to another.
pub fn Vector.part_way(self, to: Vector, share: F64) -> Vector {
  // It's their weighted mean, to within a nanometer, so it's on the line between them.
  claim if @is_within(1000.0) and to.is_within(1000.0) and 0.0 <= share <= 1.0 {
    (result.x - ((1.0 - share) * @x + share * to.x)).abs() <= 1e-9
      and (result.y - ((1.0 - share) * @y + share * to.y)).abs() <= 1e-9
  }

  self + (to - self) * share
}

// A claim about rounding needs a bound on its numbers. A valley is 600 meters long.
pub spec fn Vector.is_within(self, meters: F64) -> Bool {
  @x.abs() <= meters and @y.abs() <= meters
}

// The shortest turn from one bearing to another. A turn to the right is positive.
pub fn turn_between(from: F64, to: F64) -> F64 { (to - from + pi).floor_mod(tau) - pi }

expect at(1.0, 1.0).distance_to(at(4.0, 5.0)) == 5.0
expect at(1.0, 1.0).bearing_to(at(9.0, 1.0)).is_near(pi / 2.0, 1e-9)
expect toward(0.0).turned_right().distance_to(at(1.0, 0.0)) < 1e-9
expect turn_between(0.1, 3.0 * tau - 0.1).is_near(-0.2, 1e-9)
