// Perspective. One camera serves for the traveler's eyes and for the view from above.
import vectors { Vec3, vec3 }
import ../world/vector { Vector, at, toward }

// A place in the valley, with z for its height in meters.
pub type Point = Vec3<F64>

pub fn above(ground: Vector, height: F64) -> Point { vec3(ground.x, ground.y, height) }

// The tilt is how far down it looks. The center and the focal length are in the screen's pixels.
pub data Stance {
  ground: Vector,
  height: F64,
  heading: F64,
  tilt: F64,
  center: Vector,
  focal_length: F64,
}

pub Stance is vector

// Nothing nearer than this is drawn.
const nearest = 0.3

pub type Camera {
  pub readonly stance: Stance,
  pub readonly eye: Point,
  right: Point,
  down: Point,
  ahead: Point,
}

pub fn Camera.new(stance: Stance) -> Camera {
  level = toward(stance.heading)
  (sin, cos) = (stance.tilt.sin(), stance.tilt.cos())
  Camera {
    stance,
    eye: above(stance.ground, stance.height),
    right: above(level.turned_right(), 0.0),
    down: above(level * -sin, -cos),
    ahead: above(level * cos, -sin),
  }
}

// Where a point is on the screen, and how many pixels a meter takes up there.
pub data Spot { x: F64, y: F64, scale: F64 }

pub fn Camera.project(self, point: Point) -> Spot? {
  if @depth(point) < nearest { none } else { @spot(point) }
}

pub fn Camera.distance_to(self, point: Point) -> F64 { (point - @eye).length() }

// The order in which to paint the things at these points, as their positions in the list.
pub fn Camera.back_to_front(self, points: [Point]) -> List<Int> {
  distances = points.map(point => @distance_to(point))
  List.filled_by(points.size, i => i).sorted_by(i => -distances[i])
}

fn Camera.depth(self, point: Point) -> F64 { (point - @eye).dot(@ahead) }

fn Camera.spot(self, point: Point) -> Spot {
  way = point - @eye
  scale = @stance.focal_length / way.dot(@ahead)
  pixel = @stance.center + at(way.dot(@right), way.dot(@down)) * scale
  Spot { x: pixel.x, y: pixel.y, scale }
}

// A polygon on the screen, without any part that's behind the camera.
pub fn Camera.outline(self, corners: [Point]) -> List<Spot> {
  var spots = List<Spot>()
  for i, corner in corners {
    next = corners[(i + 1) % corners.size]
    (here, there) = (@depth(corner) - nearest, @depth(next) - nearest)
    if here >= 0.0 { spots.push(@spot(corner)) }
    if here * there < 0.0 { spots.push(@spot(corner.mix(next, here / (here - there)))) }
  }

  spots
}
