// What a cottage's wall shows from close by: its logs, and the snow that the storm has left on
// them.
import math { tau }
import random { Rng }
import ../world/vector { toward }
import ./brush { Brush }
import ./color { Color }
import ./solid { Frame }

// The height of one log, in meters.
const course = 0.2

// The logs come into sight this many meters away, and are plain at half of that.
const sight = 18.0

// The frame stands in the wall and points out of it. Above the eaves, a gable narrows to its top.
pub data LogWall { frame: Frame, width: F64, eaves: F64, top: F64 }

// An outline on the wall, as a list of (across, up).
data Patch { shape: List<(F64, F64)>, paint: Color }

pub fn LogWall.paint(self, brush: Brush, presence: F64) {
  distance = brush.shot.camera.distance_to(@frame.point(0.0, 0.0, 0.0))
  if distance >= sight { return }
  for patch in @patches() {
    brush.dip(patch.paint, presence, opacity: min(2.0 - 2.0 * distance / sight, 1.0))
    brush.fill(patch.shape.map(((across, up)) => @frame.point(0.0, across, up)))
  }
}

// From the back to the front. The seed is fixed, so they're the same in every frame.
fn LogWall.patches(self) -> List<Patch> {
  var patches = List<Patch>(), rng = random.new(1)
  courses = (@top / course).round().to_int_clamped(0)

  // A log looks round because it's in shadow below, and catches the light above.
  for i in 0..courses {
    wood = color.pine.mix(color.timber, 0.7 * rng.float())
    for (from, to, paint) in [
      (0.0, 1.0, wood.mix(color.dark_wood, 0.6)),
      (0.22, 1.0, wood),
      (0.5, 0.85, wood.mix(color.plaster, 0.25)),
    ] {
      patches.push(Patch { shape: @band(course * (F64(i) + from), course * (F64(i) + to)), paint })
    }
  }

  // Snow lodges on each one, and lies deeper on the low ones.
  for i in 1..courses {
    shape = @snow_on(edit rng, course * F64(i) - 0.03, 0.022, 0.02 + 0.16 / F64(i + 1))
    patches.push(Patch { shape, paint: color.white })
  }

  // A post shows where the wall turns a corner, so one of its faces is darker than the other.
  for (side, paint) in [(-1.0, color.pine), (1.0, color.pine.mix(color.dark_wood, 0.55))] {
    (outer, inner) = (side * @width / 2.0, side * (@width / 2.0 - 0.09))
    shape: List<(F64, F64)> = [(outer, 0.0), (inner, 0.0), (inner, @eaves), (outer, @eaves)]
    patches.push(Patch { shape, paint })
  }

  for _ in 0..120 {
    patches.push(Patch { shape: @clot(edit rng), paint: color.white })
  }

  // A drift is banked against its foot.
  patches.push(Patch { shape: @snow_on(edit rng, -0.02, 0.55, 0.3), paint: color.flake })
  patches.push(Patch { shape: @snow_on(edit rng, -0.02, 0.45, 0.25), paint: color.fog })
  patches
}

fn LogWall.half_width_at(self, up: F64) -> F64 { @width / 2.0 - max(up - @eaves, 0.0) }

fn LogWall.band(self, bottom: F64, top: F64) -> List<(F64, F64)> {
  (low, high) = (@half_width_at(bottom), @half_width_at(top))
  [(low, bottom), (-low, bottom), (-high, top), (high, top)]
}

// A strip of snow from end to end, whose top swells and sinks around its usual depth.
fn LogWall.snow_on(self, edit rng: Rng, ledge: F64, depth: F64, swell: F64) -> List<(F64, F64)> {
  half = @half_width_at(ledge + depth + swell)
  (long, short) = (tau * rng.float(), tau * rng.float())
  crest = List.filled_by(51, i => {
    across = half * (F64(i) / 25.0 - 1.0)
    wave = 0.7 * (1.3 * across + long).sin() + 0.3 * (4.1 * across + short).sin()
    (across, ledge + max(depth + swell * wave, 0.0))
  })

  [(half, ledge), (-half, ledge)] + crest
}

// A dab of snow that the wind has stuck to the wall.
fn LogWall.clot(self, edit rng: Rng) -> List<(F64, F64)> {
  (across, up) = ((@width - 0.1) * (rng.float() - 0.5), (@eaves - 0.1) * rng.float())
  size = 0.008 + 0.02 * rng.float()
  List.filled_by(10, i => {
    corner = toward(tau * F64(i) / 10.0) * (size * (0.7 + 0.3 * rng.float()))
    (across + 1.8 * corner.x, up + corner.y)
  })
}
