// Paints a whole valley, from the back to the front.
import browser
import random
import ../world/valley { Valley }
import ../world/vector { Vector }
import ../world/village { Village }
import ./brush { Brush }
import ./color
import ./land { Land }

// The parts of the picture that stand still, which are worked out once for a valley.
pub type Scenery { land: Land }

pub fn Scenery.new(village: Village, seed: Int) -> Scenery {
  var rng = random.stream(seed, 1)
  Scenery { land: Land(edit rng, village) }
}

pub fn Scenery.paint(self, brush: Brush, screen: Vector, valley: Valley) {
  paint_sky(brush, screen)
  @land.paint(brush, valley.village.roads)
  for fir in @land.firs.sorted_by(fir => -brush.shot.camera.distance_to(fir.foot)) {
    fir.paint(brush)
  }
}

fn paint_sky(brush: Brush, screen: Vector) {
  sky = brush.pen.create_linear_gradient(0, 0, 0, 0.7 * brush.shot.camera.stance.center.y)
  sky.add_color_stop(0, color.fog.mix(color.zenith, brush.shot.clearness).css())
  sky.add_color_stop(1, color.fog.mix(color.horizon, brush.shot.clearness).css())
  brush.pen.fill_style = sky
  brush.pen.fill_rect(0, 0, screen.x, screen.y)
}
