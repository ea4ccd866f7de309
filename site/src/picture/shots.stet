// Where the camera stands, and in what weather, for each part of the game.
import ../world/hearing { Listener }
import ../world/vector { Vector, at, toward }
import ../world/village { Village }
import ./brush { Shot }
import ./camera { Camera, Stance }

// The village before the storm, from a camera that drifts past the church. The screen is its size.
pub fn opening(village: Village, screen: Vector, time: F64) -> Shot {
  heading = 0.35 + 0.3 * (0.04 * time).sin()
  is_wide = screen.x > screen.y
  stance = Stance {
    ground: village.church - toward(heading) * 125.0,
    height: 30.0,
    heading,
    tilt: 0.1,
    center: if is_wide {
      at(0.68 * screen.x, 0.56 * screen.y)
    } else {
      at(0.5 * screen.x, 0.2 * screen.y)
    },
    focal_length: 1.2 * min(screen.x, screen.y),
  }

  Shot { camera: Camera(stance), visibility: 1700.0, clearness: 0.85 }
}

// What she sees, which is little more than the snow in front of her face.
pub fn whiteout(traveler: Listener, screen: Vector) -> Shot {
  stance = Stance {
    ground: traveler.position,
    height: 1.6,
    heading: traveler.heading,
    tilt: 0.1,
    center: screen / 2.0,
    focal_length: 0.55 * max(screen.x, screen.y),
  }

  Shot { camera: Camera(stance), visibility: 22.0, clearness: 0.0 }
}
