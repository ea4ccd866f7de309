// What the traveler can't walk through: walls, mountains and sleighs.
import ./sleigh { Sleigh }
import ./vector { Vector, toward }
import ./village { Ground, Place, Village, cottage_radius, outwardness }

// She starts to get out of a sleigh's way when it's this near, and gives it this much room.
const warning_distance = 16.0
const berth = 2.0
const dodging_speed = 4.5

// The point itself if she can stand there, or else the edge of whatever is in the way.
pub fn nearest_footing(village: Village, point: Vector) -> Vector {
  var footing = point / max(outwardness(point), 1.0)
  for place in Place.all {
    footing = outside(village.site(place), place.radius, footing)
  }

  for site in village.cottages { footing = outside(site, cottage_radius, footing) }
  footing
}

fn outside(site: Vector, radius: F64, point: Vector) -> Vector {
  if site.distance_to(point) >= radius { return point }
  site + toward(site.bearing_to(point)) * radius
}

// The velocity with which she steps aside, if a sleigh is bearing down on her.
pub fn dodge(sleighs: [Sleigh], point: Vector, time: F64) -> Vector {
  for sleigh in sleighs {
    ahead = toward(sleigh.heading(time))
    offset = point - sleigh.position(time)
    across = offset.dot(ahead.turned_right())
    if -3.0 < offset.dot(ahead) < warning_distance and across.abs() < berth {
      return ahead.turned_right() * dodging_speed.copysign(across)
    }
  }

  Vector {}
}

// What she can feel, where she stands.
pub type Touch = open(Ground) | wall(Place) | cottage | mountainside

pub fn touch_at(village: Village, point: Vector) -> Touch {
  for place in Place.all {
    if village.site(place).distance_to(point) < place.radius + 1.0 { return :wall(place) }
  }

  if village.cottages.any(site => site.distance_to(point) < cottage_radius + 1.0) {
    return :cottage
  }

  if outwardness(point) > 0.99 { :mountainside } else { :open(village.ground_at(point)) }
}
