import math { pi }

fn facing_east(tilt: F64) -> Camera {
  center = at(400.0, 300.0)
  Camera(Stance {
    ground: Vector {},
    height: 10.0,
    heading: pi / 2.0,
    tilt,
    center,
    focal_length: 500.0,
  })
}

fn pixel_of(camera: Camera, point: Point) -> (F64, F64)? {
  camera.project(point).map(spot => (spot.x.round(), spot.y.round()))
}

test "facing east, south is on the right and west is out of sight" {
  expect pixel_of(facing_east(0.0), vec3(100.0, -20.0, 0.0)) == some((500.0, 350.0))
  expect pixel_of(facing_east(0.0), vec3(-100.0, 0.0, 0.0)) is none
}

test "tilting down brings the ground to the center" {
  expect pixel_of(facing_east(pi / 4.0), vec3(10.0, 0.0, 0.0)) == some((400.0, 300.0))
}

test "a triangle with a corner behind the camera loses that corner" {
  corners: List<Point> = [vec3(-5.0, 0.0, 0.0), vec3(5.0, 5.0, 0.0), vec3(5.0, -5.0, 0.0)]
  spots = facing_east(0.0).outline(corners)
  expect spots.size == 4 and spots.all(spot => spot.scale > 0.0)
}
