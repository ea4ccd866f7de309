// A road is a strip of packed snow along a line of straight legs.
import ./vector { Vector }

pub const width = 7.0

// Legs this short make a bend look and sound smooth.
const leg_length = 8.0

pub data Road { points: List<Vector> } where points.size >= 2

// A road from the first waypoint to the last, which bends toward those in between. Its legs are
// equally long, so that a share of the legs is also a share of the distance.
pub fn Road.through(waypoints: [Vector]) -> Road {
  require waypoints.size >= 2

  curve = cut_corners(cut_corners(cut_corners(waypoints)))
  length = length_of(curve)
  legs = (length / leg_length).to_int_clamped(1, 1000)
  Road { points: List.filled_by(legs + 1, i => walk_along(curve, length * F64(i) / F64(legs))) }
}

// One round of Chaikin's smoothing.
fn cut_corners(line: [Vector]) -> List<Vector> {
  var smooth: List<Vector> = [line[0]]
  for i in 1..line.size {
    smooth.push(line[i - 1].part_way(line[i], 0.25))
    smooth.push(line[i - 1].part_way(line[i], 0.75))
  }

  smooth.push(line[line.size - 1])
  smooth
}

fn length_of(line: [Vector]) -> F64 {
  var length = 0.0
  for i in 1..line.size { length += line[i - 1].distance_to(line[i]) }
  length
}

fn walk_along(line: [Vector], distance: F64) -> Vector {
  var left = distance
  for i in 1..line.size {
    length = line[i - 1].distance_to(line[i])
    if left < length { return line[i - 1].part_way(line[i], left / length) }
    left -= length
  }

  line[line.size - 1]
}

pub fn Road.length(self) -> F64 { length_of(@points) }

// Whether a point is on the road's center line, which means part of the way along one of its legs.
pub spec fn Road.passes_through(self, point: Vector) -> Bool {
  any leg in 0..@points.size - 1 {
    any share: F64 {
      0.0 <= share <= 1.0 and identical(point, @points[leg].part_way(@points[leg + 1], share))
    }
  }
}

// The point that's a share of the way along. A share that's out of range gives the nearer end.
pub fn Road.point_at(self, share: F64) -> Vector {
  claim @passes_through(result)

  leg = @leg_at(share)
  past = share * F64(@points.size - 1) - F64(leg)
  along = if past > 1.0 { 1.0 } else if past > 0.0 { past } else { 0.0 }
  @points[leg].part_way(@points[leg + 1], along)
}

pub fn Road.bearing_at(self, share: F64) -> F64 {
  leg = @leg_at(share)
  @points[leg].bearing_to(@points[leg + 1])
}

fn Road.leg_at(self, share: F64) -> Int {
  (share * F64(@points.size - 1)).floor().to_int_clamped(0, @points.size - 2)
}

// How far a point is from the center line.
pub fn Road.distance_to(self, point: Vector) -> F64 {
  var nearest = F64.infinity()
  for i in 1..@points.size {
    nearest = min(nearest, distance_to_leg(point, @points[i - 1], @points[i]))
  }

  nearest
}

// The two ends of the leg that's nearest to a point.
pub fn Road.nearest_leg(self, point: Vector) -> (Vector, Vector) {
  legs = List.filled_by(@points.size - 1, i => (@points[i], @points[i + 1]))
  legs.min_by(((from, to)) => distance_to_leg(point, from, to)) else panic("a road has a leg")
}

fn distance_to_leg(point: Vector, from: Vector, to: Vector) -> F64 {
  leg = to - from
  share = (point - from).dot(leg) / max(leg.dot(leg), 1e-9)
  point.distance_to(from.part_way(to, share.clamp(0.0, 1.0)))
}

pub fn Road.covers(self, point: Vector) -> Bool { @distance_to(point) <= width / 2.0 }
