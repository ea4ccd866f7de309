import ../obstacles { nearest_footing }
import ../sketch { from_map }
import ../valley { Number, Valley, last_number }
import ../vector { at, turn_between }
import ../village { landmarks, outwardness }

pub type Landmark = Place where it != :inn

// Somewhere that she can stand. About one in five is at the very foot of the mountains.
pub fn spot_in(village: Village, east: u16, north: u16) -> Vector {
  nearest_footing(village, at(F64(east % 601) - 300.0, F64(north % 401) - 200.0))
}

pub fn exact(village: Village, landmark: Place, spot: Vector) -> Bearing {
  Bearing { landmark, facing: spot.bearing_to(village.site(landmark)), walked: 0.0 }
}

fn distance_to_piece(point: Vector, from: Vector, to: Vector) -> F64 {
  share = (point - from).dot(to - from) / (to - from).dot(to - from)
  point.distance_to(from.part_way(to, share.clamp(0.0, 1.0)))
}

test "a line runs from its landmark, opposite to her facing, as far as the mountains" (
  number: Number,
  landmark: Landmark,
  degrees: i16,
) {
  village = Valley(number).village
  (site, facing) = (village.site(landmark), F64(degrees).to_radians())
  ground = Bearing { landmark, facing, walked: 0.0 }.line(village).map(from_map)
  expect ground[0].distance_to(site) < 0.01
  expect outwardness(ground[ground.size - 1]).is_near(1.0, 1e-4)
  expect ground[1..].all(point => turn_between(facing, point.bearing_to(site)).abs() < 0.01)
}

test "an exact bearing passes through the spot on the map that stands for her" (
  number: Number,
  landmark: Landmark,
  east: u16,
  north: u16,
) {
  village = Valley(number).village
  spot = spot_in(village, east, north)
  points = exact(village, landmark, spot).line(village)
  misses = List.filled_by(points.size - 1, i => {
    distance_to_piece(to_map(spot), points[i], points[i + 1])
  })

  expect misses.any(miss => miss < 0.1)
}

test "every landmark stands on its valley's floor, so a line always has some way to run" {
  set_time_limit(120s)

  for number in 1..=last_number {
    village = Valley(number).village
    expect landmarks.all(place => outwardness(village.site(place)) < 1.0)
  }
}

test "a line is stale only once she has walked over 30 meters since" {
  bearing = Bearing { landmark: :mill, facing: 0.0, walked: 100.0 }
  expect not bearing.is_stale(130.0) and bearing.is_stale(130.01)
}
