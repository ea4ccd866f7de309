// Snow, in the air and underfoot. It's all fixed to the valley and not to the screen, so it shows
// that she's turning or walking, and which way the wind blows, but not where she is.
import browser
import random { Rng }
import vectors { vec3 }
import ../world/journey { Footfall }
import ../world/vector { at, toward }
import ../world/wind { Wind, gust }
import ./brush { Brush }
import ./camera { Point, above }
import ./color

// The same box of flakes, this many meters wide, is repeated all over the valley.
const box = 14.0
const most_flakes = 6000
const ripples = 260

pub type Snow { flakes: List<Point> }

pub fn Snow.new(edit rng: Rng) -> Snow {
  Snow {
    flakes: List.filled_by(most_flakes, _ => vec3(rng.float(), rng.float(), rng.float()) * box),
  }
}

// The copy of a point that's in the box around the eye.
fn nearest_copy(point: Point, eye: Point) -> Point {
  eye + (point - eye).map(offset => (offset + box / 2.0).floor_mod(box) - box / 2.0)
}

fn velocity(wind: Wind) -> Point { above(toward(wind.bearing) * (9.0 * wind.strength), -1.1) }

// How far a flake has been blown. Each has its own pace and flutter.
fn drift(flake: Int, wind: Wind, seconds: F64) -> Point {
  flutter = vec3(0.0, 0.0, 0.12 * (1.7 * seconds + F64(flake)).sin())
  velocity(wind) * (seconds * (0.8 + 0.05 * F64(flake % 9))) + flutter
}

// The map tells her to use the snow as a compass, so a wind toward the north has to blow it north.
expect drift(4, Wind { bearing: 0.0, strength: 0.3 }, 10.0).y.is_near(27.0, 1e-9)

pub fn Snow.paint_falling(self, brush: Brush, wind: Wind, time: F64) {
  (camera, storm) = (brush.shot.camera, 1.0 - brush.shot.clearness)
  trail = velocity(wind) * (0.016 * storm)
  blown_for = time + gust(time)
  brush.pen.stroke_style = color.white.mix(color.flake, storm).css()
  brush.pen.line_cap = :round
  for i in 0..(F64(most_flakes) * (0.3 + 0.7 * storm)).to_int_clamped(0, @flakes.size) {
    flake = nearest_copy(@flakes[i] + drift(i, wind, blown_for), camera.eye)
    nearness = 1.0 - camera.distance_to(flake) / (box / 2.0)
    if nearness > 0.0 { paint_streak(brush, flake, flake - trail, nearness) }
  }

  brush.pen.global_alpha = 1
}

fn paint_streak(brush: Brush, from: Point, to: Point, nearness: F64) {
  head = brush.shot.camera.project(from) else return
  tail = brush.shot.camera.project(to) else return
  brush.pen.global_alpha = min(1.3 * nearness, 0.6)
  brush.pen.line_width = min(0.016 * head.scale, 12.0)
  brush.pen.begin_path()
  brush.pen.move_to(head.x, head.y)
  brush.pen.line_to(tail.x, tail.y + 0.1)
  brush.pen.stroke()
}

// The wind combs the ground into ripples that point the way it blows.
pub fn Snow.paint_ripples(self, brush: Brush, wind: Wind) {
  eye = brush.shot.camera.eye
  for seed in @flakes[..ripples] {
    ripple = nearest_copy(seed, eye)
    nearness = 1.0 - (vec3(ripple.x, ripple.y, 0.0) - eye).length() / (box / 2.0)
    if nearness <= 0.0 { continue }
    brush.dip(color.flake, 0.35 * nearness)
    brush.patch(at(ripple.x, ripple.y), wind.bearing, 0.25 + 0.04 * seed.z, 0.04)
  }
}

// Her prints soon fill in.
pub fn paint_footprints(brush: Brush, footfalls: [Footfall], time: F64) {
  for footfall in reverse footfalls {
    freshness = 1.0 - (time - footfall.time) / 40.0
    if freshness <= 0.0 { return }
    brush.dip(color.shaded_snow, freshness * brush.presence(above(footfall.foot(), 0.0)))
    brush.patch(footfall.foot(), footfall.stance.heading, 0.24, 0.1)
  }
}
