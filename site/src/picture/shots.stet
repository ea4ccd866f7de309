// Where the camera stands, and in what weather, for each part of the game.
import ../world/hearing { Listener }
import ../world/vector { Vector, at, toward, turn_between }
import ../world/village { Village }
import ./brush { Shot }
import ./camera { Camera, Stance, above }

// The village before the storm, from a camera that drifts past the church. The screen is its size.
pub fn opening(village: Village, screen: Vector, time: F64) -> Shot {
  heading = 0.35 + 0.3 * (0.04 * time).sin()
  is_wide = screen.x > screen.y
  stance = Stance {
    ground: village.church - toward(heading) * 125.0,
    height: 30.0,
    heading,
    tilt: 0.1,
    center: if is_wide {
      at(0.68 * screen.x, 0.56 * screen.y)
    } else {
      at(0.5 * screen.x, 0.2 * screen.y)
    },
    focal_length: 1.2 * min(screen.x, screen.y),
  }

  Shot { camera: Camera(stance), visibility: 1700.0, clearness: 0.85 }
}

// What she sees, which is little more than the snow in front of her face.
pub fn whiteout(traveler: Listener, screen: Vector) -> Shot {
  stance = Stance {
    ground: traveler.position,
    height: 1.6,
    heading: traveler.heading,
    tilt: 0.1,
    center: screen / 2.0,
    focal_length: 0.55 * max(screen.x, screen.y),
  }

  Shot { camera: Camera(stance), visibility: 22.0, clearness: 0.0 }
}

// The overlook sees the whole valley from the south. It always stands this far from the middle and
// looks down this steeply, so it gives one picture, which a framing only moves and scales.
const overlook_distance = 900.0
const overlook_tilt = 0.62

// The pivot is a pixel. Everything's distance from it is in proportion to the focal length.
data Framing { pivot: Vector, focal_length: F64 }

// In focal lengths, the floor is 0.68 wide. So this many times the window's width nearly fills it.
const most_focal_length_per_width = 1.42

// Also in focal lengths: the height that the floor needs with the mountains behind it, and how far
// the valley's middle is above the pivot. That puts the pivot about halfway down the floor.
const picture_height = 0.47
const middle_above_pivot = 0.02

// The pivot is this share of the way down the picture.
const pivot_down_picture = 0.7

// However small the summary is, the picture takes no more than this share of the window's height.
const most_of_wide_window = 0.85
const most_of_tall_window = 0.64

// The pixels that a labeled place needs to each side, above and below. They have to hold a mark's
// cross and figure, and the new start's diamond and words, as views/track.stet draws them at
// views/track.css's largest font size. The page tests of those fail if they don't.
const label_half_width = 40.0
const label_height = 30.0
const label_depth = 8.0

// The summary covers so many pixels at the foot of the window. A place can be beyond the floor.
pub fn overlook(screen: Vector, covered: F64, labeled_places: [Vector]) -> Camera {
  summary_top = screen.y - covered
  var framing = frame_valley(screen, summary_top)
  for place in labeled_places { framing.make_room_for(place, summary_top) }
  framing.camera()
}

// Draws the valley as large as fits, across the window and above the summary.
fn frame_valley(screen: Vector, summary_top: F64) -> Framing {
  most_of_window = if screen.x > screen.y { most_of_wide_window } else { most_of_tall_window }
  height = summary_top.clamp(0.0, screen.y * most_of_window)
  Framing {
    pivot: at(screen.x / 2.0, pivot_down_picture * height),
    focal_length: min(most_focal_length_per_width * screen.x, height / picture_height),
  }
}

// Draws the valley smaller, if this place's label would leave the window or go under the summary.
fn Framing.make_room_for(edit self, place: Vector, summary_top: F64) {
  offset = pixel_of(Framing { pivot: Vector {}, focal_length: 1.0 }.camera(), place)
  @shrink_to_fit(offset.x.abs(), @pivot.x - label_half_width)
  if offset.y < 0.0 {
    @shrink_to_fit(-offset.y, @pivot.y - label_height)
  } else {
    @shrink_to_fit(offset.y, summary_top - label_depth - @pivot.y)
  }
}

// Brings a distance from the pivot, in focal lengths, within so many pixels. With no pixels to be
// had, no shrinking would help.
fn Framing.shrink_to_fit(edit self, distance: F64, pixels: F64) {
  if distance * @focal_length > pixels > 0.0 { @focal_length = pixels / distance }
}

fn Framing.camera(self) -> Camera {
  middle = Stance {
    ground: Vector {},
    height: 0.0,
    heading: 0.0,
    tilt: overlook_tilt,
    center: @pivot - at(0.0, middle_above_pivot * @focal_length),
    focal_length: @focal_length,
  }

  Camera(backed_off(middle, overlook_distance))
}

// Where a place on the ground is in an overlook's picture.
pub fn pixel_of(camera: Camera, ground: Vector) -> Vector {
  spot = camera.project(above(ground, 0.0)) else panic("the whole map is in front of the camera")
  at(spot.x, spot.y)
}

// The camera rises from her eyes to the last one, which is an overlook, as the progress goes from 0
// to 1.
pub fn clearing(traveler: Listener, screen: Vector, last: Camera, progress: F64) -> Shot {
  first = whiteout(Listener { ..traveler, heading: turn_between(0.0, traveler.heading) }, screen)
  from = first.camera.stance
  to = backed_off(last.stance, -overlook_distance)
  eased = progress * progress * (3.0 - 2.0 * progress)

  // It backs away slowly at first, while things are still close.
  away = eased * eased * eased
  var aim = from + (to - from) * eased
  aim.ground = from.ground.part_way(to.ground, away)
  Shot {
    camera: Camera(backed_off(aim, overlook_distance * away)),
    visibility: first.visibility + 12000.0 * away,
    clearness: eased,
  }
}

fn backed_off(stance: Stance, distance: F64) -> Stance {
  Stance {
    ..stance,
    ground: stance.ground - toward(stance.heading) * (distance * stance.tilt.cos()),
    height: stance.height + distance * stance.tilt.sin(),
  }
}
