// What the traveler can't walk through: walls, mountains and sleighs.
import ./sleigh { Sleigh }
import ./vector { Vector, toward }
import ./village { Ground, Place, Village, cottage_radius, outwardness }

// She starts to get out of a sleigh's way when it's this near, and gives it this much room.
const warning_distance = 16.0
const berth = 2.5
const dodging_speed = 4.5

// She stays out of its way until it's this far past, since it turns on the spot at a road's end.
const trailing_distance = 6.0

// The point itself if she can stand there, or else the edge of whatever is in the way.
pub fn nearest_footing(village: Village, point: Vector) -> Vector {
  var footing = point / max(outwardness(point), 1.0)
  for place in Place.all {
    footing = outside(village.site(place), place.radius, footing)
  }

  for site in village.cottages { footing = outside(site, cottage_radius, footing) }
  footing
}

fn outside(site: Vector, radius: F64, point: Vector) -> Vector {
  if site.distance_to(point) >= radius { return point }
  site + toward(site.bearing_to(point)) * radius
}

// Where a step ends, once she has made way for any sleigh that's bearing down on her. Whichever way
// she's walking, she keeps to her side of its road, and gets out to the berth at her dodging speed.
pub fn give_way(sleighs: [Sleigh], from: Vector, to: Vector, time: F64, seconds: F64) -> Vector {
  escapes = sleighs.filter_map(sleigh => escape_from(sleigh, from, time))
  var step = to - from

  // At a junction, a step away from one sleigh can be toward another, so this takes a few rounds.
  for _ in 0..4 {
    for escape in escapes {
      least = min(escape.meters, dodging_speed * seconds)
      step += escape.aside * max(least - step.dot(escape.aside), 0.0)
    }
  }

  from + step
}

// Whether she'd have to step aside, if she stood at this point.
pub fn is_in_the_way(sleigh: Sleigh, point: Vector, time: F64) -> Bool {
  escape_from(sleigh, point, time) is some(escape) and escape.meters > 0.0
}

// Which way she has to go to give a sleigh its berth, and how far. That's negative if she's clear.
data Escape { aside: Vector, meters: F64 }

// This goes by the road and not by the sleigh's heading, which would mislead her on a bend.
fn escape_from(sleigh: Sleigh, point: Vector, time: F64) -> Escape? {
  offset = point - sleigh.position(time)
  has_passed = offset.dot(toward(sleigh.heading(time))) < -trailing_distance
  if has_passed or offset.length() > warning_distance { return none }
  (corner, next) = sleigh.road.nearest_leg(point)
  right = toward(corner.bearing_to(next)).turned_right()
  across = (point - corner).dot(right)
  Escape { aside: right * 1.0.copysign(across), meters: berth - across.abs() }
}

// What she can feel, where she stands.
pub type Touch = open(Ground) | wall(Place) | cottage | mountainside

pub fn touch_at(village: Village, point: Vector) -> Touch {
  for place in Place.all {
    if village.site(place).distance_to(point) < place.radius + 1.0 { return :wall(place) }
  }

  if village.cottages.any(site => site.distance_to(point) < cottage_radius + 1.0) {
    return :cottage
  }

  if outwardness(point) > 0.99 { :mountainside } else { :open(village.ground_at(point)) }
}
