// Where the camera stands, and in what weather, for each part of the game.
import ../world/hearing { Listener }
import ../world/vector { Vector, at, toward, turn_between }
import ../world/village { Village }
import ./brush { Shot }
import ./camera { Camera, Stance, above }

// The village before the storm, from a camera that drifts past the church. The screen is its size.
pub fn opening(village: Village, screen: Vector, time: F64) -> Shot {
  heading = 0.35 + 0.3 * (0.04 * time).sin()
  is_wide = screen.x > screen.y
  stance = Stance {
    ground: village.church - toward(heading) * 125.0,
    height: 30.0,
    heading,
    tilt: 0.1,
    center: if is_wide {
      at(0.68 * screen.x, 0.56 * screen.y)
    } else {
      at(0.5 * screen.x, 0.2 * screen.y)
    },
    focal_length: 1.2 * min(screen.x, screen.y),
  }

  Shot { camera: Camera(stance), visibility: 1700.0, clearness: 0.85 }
}

// What she sees, which is little more than the snow in front of her face.
pub fn whiteout(traveler: Listener, screen: Vector) -> Shot {
  stance = Stance {
    ground: traveler.position,
    height: 1.6,
    heading: traveler.heading,
    tilt: 0.1,
    center: screen / 2.0,
    focal_length: 0.55 * max(screen.x, screen.y),
  }

  Shot { camera: Camera(stance), visibility: 22.0, clearness: 0.0 }
}

const overlook_distance = 900.0

// The pixels that a mark and the label over it need, around the mark's middle.
const label_reach = 40.0
const label_height = 30.0
const mark_depth = 8.0

// The whole valley from the south, above the pixels that are covered by the summary of her walk.
// She can mark places beyond the valley's floor, so it's drawn smaller if a mark needs the room.
pub fn overlook(screen: Vector, covered: F64, marks: [Vector]) -> Camera {
  most_room = screen.y * (if screen.x > screen.y { 0.85 } else { 0.64 })
  room = (screen.y - covered).clamp(0.0, most_room)
  pivot = at(screen.x / 2.0, 0.7 * room)
  var focal_length = min(1.42 * screen.x, room / 0.47)
  for mark in marks {
    way = pixel_of(from_above(Vector {}, 1.0), mark)
    upright = if way.y < 0.0 {
      pivot.y - label_height
    } else {
      screen.y - covered - mark_depth - pivot.y
    }

    for (reach, space) in [(way.x.abs(), pivot.x - label_reach), (way.y.abs(), upright)] {
      if reach * focal_length > space > 0.0 { focal_length = space / reach }
    }
  }

  from_above(pivot, focal_length)
}

// Where a place on the ground is in an overlook's picture.
pub fn pixel_of(camera: Camera, ground: Vector) -> Vector {
  spot = camera.project(above(ground, 0.0)) else panic("the whole map is in front of the camera")
  at(spot.x, spot.y)
}

// Everything's distance from the pivot, in pixels, is in proportion to the focal length.
fn from_above(pivot: Vector, focal_length: F64) -> Camera {
  center = pivot - at(0.0, 0.02 * focal_length)
  middle = Stance { ground: Vector {}, height: 0.0, heading: 0.0, tilt: 0.62, center, focal_length }
  Camera(backed_off(middle, overlook_distance))
}

// The camera rises from her eyes to the last one, which is an overlook, as the progress goes from 0
// to 1.
pub fn clearing(traveler: Listener, screen: Vector, last: Camera, progress: F64) -> Shot {
  first = whiteout(Listener { ..traveler, heading: turn_between(0.0, traveler.heading) }, screen)
  from = first.camera.stance
  to = backed_off(last.stance, -overlook_distance)
  eased = progress * progress * (3.0 - 2.0 * progress)

  // It backs away slowly at first, while things are still close.
  away = eased * eased * eased
  var aim = from + (to - from) * eased
  aim.ground = from.ground.part_way(to.ground, away)
  Shot {
    camera: Camera(backed_off(aim, overlook_distance * away)),
    visibility: first.visibility + 12000.0 * away,
    clearness: eased,
  }
}

fn backed_off(stance: Stance, distance: F64) -> Stance {
  Stance {
    ..stance,
    ground: stance.ground - toward(stance.heading) * (distance * stance.tilt.cos()),
    height: stance.height + distance * stance.tilt.sin(),
  }
}
