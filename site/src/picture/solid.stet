// The simple shapes that buildings and sleighs are made of.
import math { tau }
import ../world/vector { Vector, toward }
import ./brush { Brush }
import ./camera { Point, above }
import ./color { Color }
import ./logs { LogWall }

// A face's corners run counterclockwise, as seen from outside. If it has logs, only they're
// painted.
data Face { corners: List<Point>, normal: Point, color: Color, logs: LogWall? = none }

pub type Solid { pub readonly middle: Point, faces: List<Face> }

// Where a model stands, which way it points, and how much larger than life it is.
pub data Frame { origin: Vector, heading: F64, scale: F64 = 1.0 }

pub fn Frame.point(self, along: F64, across: F64, up: F64) -> Point {
  above(@moved(along, across).origin, up * @scale)
}

pub fn Frame.moved(self, along: F64, across: F64) -> Frame {
  ahead = toward(@heading) * @scale
  Frame { ..self, origin: @origin + ahead * along + ahead.turned_right() * across }
}

// Snow lies on whatever faces the sky.
fn face(take corners: List<Point>, paint: Color) -> Face {
  var area = Point.zero()
  for i in 2..corners.size {
    area += (corners[i - 1] - corners[0]).cross(corners[i] - corners[0])
  }

  normal = area.normalize_or_zero()
  shade = if normal.z > 0.55 { color.roof_facing(normal) } else { paint.facing(normal) }
  Face { corners, normal, color: shade }
}

// A side view that's given some width. It's a counterclockwise list of (along, up).
pub fn Frame.prism(self, profile: [(F64, F64)], width: F64, paint: Color) -> Solid {
  right = profile.map(((along, up)) => @point(along, width / 2.0, up))
  left = profile.map(((along, up)) => @point(along, -width / 2.0, up))
  var solid = join(left, right, paint)
  solid.faces.push(face(right, paint))
  solid.faces.push(face(left.reversed(), paint))
  solid
}

// A tower or a spire. Its foot and its top are each a radius and a height.
pub fn Frame.tower(self, sides: Int, foot: (F64, F64), top: (F64, F64), paint: Color) -> Solid {
  join(@ring(sides, foot.0, foot.1), @ring(sides, top.0, top.1), paint)
}

fn Frame.ring(self, sides: Int, radius: F64, up: F64) -> List<Point> {
  List.filled_by(sides, i => {
    corner = toward(tau * (F64(i) + 0.5) / F64(sides)) * radius
    @point(corner.x, corner.y, up)
  })
}

// The band of faces between two outlines.
fn join(first: [Point], second: [Point], paint: Color) -> Solid {
  var faces = List<Face>(), total = Point.zero()
  for i in 0..first.size {
    next = (i + 1) % first.size
    faces.push(face([first[i], first[next], second[next], second[i]], paint))
    total += first[i] + second[i]
  }

  Solid { middle: total / F64(2 * first.size), faces }
}

// Paints a rectangle on the wall that a frame stands in and points out of.
pub fn Solid.add_panel(edit self, wall: Frame, width: F64, bottom: F64, top: F64, paint: Color) {
  shape = [(0.5, bottom), (-0.5, bottom), (-0.5, top), (0.5, top)]
  panel = face(shape.map(((across, up)) => wall.point(0.0, across * width, up)), paint)
  @faces.push(Face { ..panel, color: paint })
}

// Lays logs over one of its walls, under any panels that are added later.
pub fn Solid.add_logs(edit self, wall: LogWall) {
  @add_panel(wall.frame, wall.width, 0.0, wall.eaves, color.pine)
  @faces[@faces.size - 1].logs = wall
}

// This solid with another resting on it, such as a roof. The other's underside is never seen.
pub fn Solid.under(self, top: Solid) -> Solid {
  Solid { middle: @middle, faces: @faces + top.faces.filter(each => each.normal.z > -0.1) }
}

pub fn Solid.paint(self, brush: Brush) {
  presence = brush.presence(@middle)
  if presence == 0.0 { return }
  for each in @faces {
    if each.normal.dot(brush.shot.camera.eye - each.corners[0]) > 0.0 {
      match each.logs {
        some(wall) => wall.paint(brush, presence)
        none => brush.tile(each.corners, each.color, presence)
      }
    }
  }
}
