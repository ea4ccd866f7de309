// What stands in a valley: its roads and its buildings. The floor is an ellipse around (0, 0).
import math { pi }
import random { Rng }
import ./road { Road }
import ./vector { Vector, at, toward }
import ./voice { Voice }

pub const half_width = 300.0
pub const half_height = 200.0

// The radius is of the ground that its walls keep her out of.
pub table Place | voice: Voice | radius: F64 {
  church        | :church_bell | 13.0
  chapel        | :chapel_bell | 8.0
  school        | :school_bell | 10.0
  mill          | :mill        | 7.0
  inn           | :fiddle      | 12.0
}

// The inn is what she's looking for, so it doesn't count as something to steer by.
pub const landmarks: List<Place> = [:church, :chapel, :school, :mill]

// So two landmarks are always two different buildings.
claim every place: Place {
  landmarks.count(each => each == place) == if place == :inn { 0 } else { 1 }
}

pub const cottage_radius = 6.0

pub type Ground = snow | road

pub data Village {
  roads: List<Road>,
  church: Vector,
  chapel: Vector,
  school: Vector,
  mill: Vector,
  inn: Vector,
  cottages: List<Vector> = [],
}

pub fn Village.site(self, place: Place) -> Vector {
  match place {
    :church => @church
    :chapel => @chapel
    :school => @school
    :mill => @mill
    :inn => @inn
  }
}

pub fn Village.ground_at(self, point: Vector) -> Ground {
  if @roads.any(road => road.covers(point)) { :road } else { :snow }
}

pub fn Village.distance_to_road(self, point: Vector) -> F64 {
  @roads.map(road => road.distance_to(point)).min() else F64.infinity()
}

// This is 0 in the middle of the valley, and 1 where the mountains begin.
pub fn outwardness(point: Vector) -> F64 { (point.x / half_width).hypot(point.y / half_height) }

// How far it is from a point on the floor to the mountains, going a way that's one meter long.
pub fn distance_to_mountains(point: Vector, way: Vector) -> F64 {
  // In these units the floor is a circle, whose radius is 1.
  from = at(point.x / half_width, point.y / half_height)
  step = at(way.x / half_width, way.y / half_height)
  along = from.dot(step)
  ((along * along + step.dot(step) * (1.0 - from.dot(from))).sqrt() - along) / step.dot(step)
}

expect distance_to_mountains(at(100.0, 0.0), at(-1.0, 0.0)).is_near(400.0, 1e-9)

// Every village has a high road from pass to pass, with the church beside it. A lane loops off one
// side, and two more leave the other, one of them for the inn.
pub fn Village.lay_out(edit rng: Rng) -> Village {
  // The plan is drawn with the inn in the southeast, and then flipped either way.
  flip = at(either_sign(edit rng), either_sign(edit rng))
  high_road = Road.through([
    near(edit rng, flip, -292.0, 0.0, 6.0),
    near(edit rng, flip, -170.0, 0.0, 45.0),
    near(edit rng, flip, -50.0, 0.0, 35.0),
    near(edit rng, flip, 60.0, 0.0, 35.0),
    near(edit rng, flip, 180.0, 25.0, 40.0),
    near(edit rng, flip, 290.0, 20.0, 6.0),
  ])
  back_lane = Road.through([
    high_road.point_at(0.24),
    near(edit rng, flip, -110.0, 125.0, 22.0),
    near(edit rng, flip, 10.0, 140.0, 22.0),
    near(edit rng, flip, 125.0, 125.0, 18.0),
    high_road.point_at(0.78),
  ])
  inn_lane = Road.through([
    high_road.point_at(0.56),
    near(edit rng, flip, 65.0, -100.0, 20.0),
    near(edit rng, flip, 120.0, -130.0, 15.0),
    near(edit rng, flip, 178.0, -92.0, 18.0),
  ])
  field_lane = Road.through([
    high_road.point_at(0.36),
    near(edit rng, flip, -60.0, -80.0, 15.0),
    near(edit rng, flip, -105.0, -125.0, 20.0),
  ])

  var sites: List<Vector> = [
    beside(back_lane, 0.2 + 0.12 * rng.float(), either_sign(edit rng)),
    beside(back_lane, 0.66 + 0.12 * rng.float(), either_sign(edit rng)),
    beyond(field_lane),
  ]
  rng.shuffle(edit sites)
  var village = Village {
    church: beside(high_road, 0.46, either_sign(edit rng)),
    chapel: sites[0],
    school: sites[1],
    mill: sites[2],
    inn: beyond(inn_lane),
    roads: [high_road, back_lane, inn_lane, field_lane],
  }

  village.build_cottages(edit rng)
  village
}

// Cottages make no sound. They stand along the roads, wherever one happens to fit.
fn Village.build_cottages(edit self, edit rng: Rng) {
  for attempt in 0..24 {
    site = beside(@roads[attempt % @roads.size], 0.15 + 0.7 * rng.float(), either_sign(edit rng))
    has_room = @distance_to_road(site) > 15.0
      and Place.all.all(place => @site(place).distance_to(site) > 36.0)
      and @cottages.all(other => other.distance_to(site) > 24.0)
    if has_room { @cottages.push(site) }
  }
}

fn either_sign(edit rng: Rng) -> F64 {
  if rng.chance(0.5) { 1.0 } else { -1.0 }
}

fn near(edit rng: Rng, flip: Vector, x: F64, y: F64, leeway: F64) -> Vector {
  shift = at(2.0 * rng.float() - 1.0, 2.0 * rng.float() - 1.0) * leeway
  at((x + shift.x) * flip.x, (y + shift.y) * flip.y)
}

// How far a building's middle is from its road's.
const roadside = 21.0

fn beside(road: Road, share: F64, side: F64) -> Vector {
  road.point_at(share) + toward(road.bearing_at(share) + side * pi / 2.0) * roadside
}

fn beyond(road: Road) -> Vector { road.point_at(1.0) + toward(road.bearing_at(1.0)) * roadside }
