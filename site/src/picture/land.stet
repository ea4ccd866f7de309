// The mountains round a valley, its woods and its floor. No rule depends on them.
import browser
import math { tau }
import random { Rng }
import ../world/road { Road }
import ../world/vector { Vector, at, toward }
import ../world/village { Place, Village, half_height, half_width }
import ./brush { Brush }
import ./camera { Point, above }
import ./color { Color }

const sectors = 60

// Each contour of the mountains: how far out it is, where the floor ends at 1, and about how high.
const contours = [(1.02, 0.0), (1.14, 12.0), (1.28, 34.0), (1.44, 72.0), (1.62, 112.0), (1.9, 0.0)]

data Slope { corners: List<Point>, middle: Point, color: Color }
pub data Fir { foot: Point, height: F64 }
data Drift { middle: Vector, length: F64 }
pub type Land { slopes: List<Slope>, drifts: List<Drift>, pub readonly firs: List<Fir> }

pub fn Land.new(edit rng: Rng, village: Village) -> Land {
  rings = contours.map(((out, height)) => contour(edit rng, out, height))
  var slopes = List<Slope>(), firs = groves(edit rng, village)
  for ring in 1..rings.size {
    for each in slopes_between(rings[ring - 1], rings[ring]) {
      is_wooded = ring <= 2 and rng.chance(0.9 / F64(ring))
      if is_wooded {
        firs.extend(List.filled_by(3, _ => plant_on(edit rng, each)))
      }

      slopes.push(each)
    }
  }

  drifts = List.filled_by(70, _ => Drift {
    middle: on_ellipse(tau * rng.float(), rng.float().sqrt()),
    length: 10.0 + 26.0 * rng.float(),
  })

  Land { slopes, drifts, firs }
}

// The south side is kept low, because that's where the valley is seen from.
fn contour(edit rng: Rng, out: F64, height: F64) -> List<Point> {
  List.filled_by(sectors, i => {
    bearing = tau * (F64(i) + 0.6 * rng.float()) / F64(sectors)
    peaks = 0.6 + 0.55 * (1.0 - (6.0 * bearing + out).sin().abs()) + 0.3 * rng.float()
    ground = on_ellipse(bearing, out + 0.05 * rng.float())
    above(ground, height * peaks * (0.56 + 0.44 * bearing.cos()))
  })
}

fn on_ellipse(bearing: F64, out: F64) -> Vector {
  at(bearing.sin() * half_width, bearing.cos() * half_height) * out
}

fn slopes_between(inner: [Point], outer: [Point]) -> List<Slope> {
  var slopes = List<Slope>()
  for i in 0..sectors {
    next = (i + 1) % sectors
    slopes.push(slope(inner[i], inner[next], outer[i]))
    slopes.push(slope(inner[next], outer[next], outer[i]))
  }

  slopes
}

fn slope(a: Point, b: Point, c: Point) -> Slope {
  normal = (b - a).cross(c - a).normalize_or_zero()
  Slope { corners: [a, b, c], middle: (a + b + c) / 3.0, color: color.snow_facing(normal) }
}

fn plant_on(edit rng: Rng, slope: Slope) -> Fir {
  edge = slope.corners[1].mix(slope.corners[2], rng.float())
  Fir { foot: slope.corners[0].mix(edge, rng.float().sqrt()), height: 10.0 + 8.0 * rng.float() }
}

fn groves(edit rng: Rng, village: Village) -> List<Fir> {
  sites = Place.all.map(place => village.site(place)) + village.cottages
  var firs = List<Fir>()
  for _ in 0..16 {
    middle = on_ellipse(tau * rng.float(), 0.9 * rng.float().sqrt())
    for _ in 0..5 {
      foot = middle + toward(tau * rng.float()) * (18.0 * rng.float())
      has_room =
        village.distance_to_road(foot) > 9.0 and sites.all(site => site.distance_to(foot) > 24.0)
      if has_room {
        firs.push(Fir { foot: above(foot, 0.0), height: 8.0 + 6.0 * rng.float() })
      }
    }
  }

  firs
}

pub fn Land.paint(self, brush: Brush, roads: [Road]) {
  brush.dip(color.floor, brush.shot.clearness)
  brush.fill(List.filled_by(sectors, i => above(floor_edge(tau * F64(i) / F64(sectors)), 0.0)))
  brush.dip(color.drift, brush.shot.clearness)
  for drift in @drifts {
    brush.patch(drift.middle, 1.45, drift.length, 0.22 * drift.length)
  }

  for each in roads { paint_road(brush, each) }

  for i in brush.shot.camera.back_to_front(@slopes.map(each => each.middle)) {
    brush.tile(@slopes[i].corners, @slopes[i].color, brush.presence(@slopes[i].middle))
  }
}

// The ground ends behind the northern mountains, to leave room for a sky, and runs on to the south.
fn floor_edge(bearing: F64) -> Vector {
  edge = on_ellipse(bearing, 1.8)
  if edge.y > half_height { edge } else { at(edge.x * 9.0, min(edge.y * 9.0, half_height)) }
}

fn paint_road(brush: Brush, way: Road) {
  points = way.points
  sides = List.filled_by(points.size, i => {
    bearing = points[max(i - 1, 0)].bearing_to(points[min(i + 1, points.size - 1)])
    toward(bearing).turned_right() * (road.width / 2.0)
  })

  left = List.filled_by(points.size, i => above(points[i] - sides[i], 0.0))
  right = List.filled_by(points.size, i => above(points[i] + sides[i], 0.0))
  brush.dip(color.road, brush.shot.clearness)
  brush.fill(left + right.reversed())
}

// A fir is three tiers of boughs, with snow on the side of each that faces the sun.
pub fn Fir.paint(self, brush: Brush) {
  spot = brush.shot.camera.project(@foot) else return
  size = @height * spot.scale
  presence = brush.presence(@foot)
  if presence == 0.0 { return }
  for (paint, right, drop) in [(color.needles, 1.0, 0.42), (color.sunlit_snow, 0.15, 0.3)] {
    brush.dip(paint, presence)
    brush.pen.begin_path()
    for tier in 0..3 {
      top = spot.y - size * (1.0 - 0.29 * F64(tier))
      spread = size * drop * (0.36 + 0.16 * F64(tier))
      brush.pen.move_to(spot.x, top)
      brush.pen.line_to(spot.x + spread * right, top + size * drop)
      brush.pen.line_to(spot.x - spread, top + size * drop)
    }

    brush.pen.fill()
  }
}
