// Paints things on a canvas as a camera sees them through the weather.
import browser
import math { tau }
import ../world/vector { Vector, toward }
import ./camera { Camera, Point, above }
import ./color { Color }

// Nothing shows beyond the visibility, in meters. Clearness is 0 in a whiteout, and 1 in sunshine.
pub data Shot { camera: Camera, visibility: F64, clearness: F64 }

pub data Brush { pen: CanvasRenderingContext2D, shot: Shot }

// How much of a thing at this point shows, from 0 to 1. In a whiteout, even the nearest is a ghost.
pub fn Brush.presence(self, point: Point) -> F64 {
  nearness = max(1.0 - @shot.camera.distance_to(point) / @shot.visibility, 0.0)
  nearness * min(0.4 + @shot.clearness, 1.0)
}

pub fn Brush.dip(self, paint: Color, presence: F64, opacity: F64 = 1.0) {
  @pen.fill_style = color.fog.mix(paint, presence).css(opacity: opacity)
}

pub fn Brush.fill(self, corners: [Point]) {
  @pen.begin_path()
  for spot in @shot.camera.outline(corners) { @pen.line_to(spot.x, spot.y) }
  @pen.close_path()
  @pen.fill()
}

// Paints a polygon that meets others, with an outline that hides the seams between them.
pub fn Brush.tile(self, corners: [Point], paint: Color, presence: F64) {
  shade = color.fog.mix(paint, presence).css()
  @pen.fill_style = shade
  @pen.stroke_style = shade
  @pen.line_width = 0.7
  @pen.line_join = :round
  @fill(corners)
  @pen.stroke()
}

// Fills an oval on the ground, given its half length along the bearing and its half width.
pub fn Brush.patch(self, center: Vector, bearing: F64, length: F64, width: F64) {
  along = toward(bearing)
  @fill(List.filled_by(24, i => {
    round = toward(tau * F64(i) / 24.0)
    above(center + along * (round.y * length) + along.turned_right() * (round.x * width), 0.0)
  }))
}
