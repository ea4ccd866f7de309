// The canvas that fills the window behind everything else.
import browser
import ../game
import ../picture/brush { Brush, Shot }
import ../picture/scenery { Scenery }
import ../picture/shots
import ../world/vector { Vector, at }

// The window's size in pixels.
pub var screen = window_size()

// How many pixels at the foot of the window the view from above has to keep clear of.
var covered = 0.0

pub live overlook = shots.overlook(@screen, @covered, labeled_places())

live scenery = Scenery(game.valley.village, game.number)

pub fn keep_above(top: F64) { @covered = @screen.y - top }

// The places whose labels have to be whole in the ending: her marks, and any new start.
fn labeled_places() -> List<Vector> {
  var places = game.marks.map(mark => mark.place())
  if game.new_start?.moved_to() is some(spot) { places.push(spot) }
  places
}

fn window_size() -> Vector {
  (width, height) = Window.size()
  at(F64(max(width, 1)), F64(max(height, 1)))
}

task follow_window {
  loop {
    await Window.wait_for(["resize"])
    @screen = window_size()
  }
}

fn animate(canvas: HTMLCanvasElement) {
  pen = canvas.get_context("2d") else return
  loop {
    fit(canvas, pen)
    brush = Brush { pen, shot: current_shot() }
    @scenery.paint(brush, @screen, game.valley, game.journey.footfalls, game.time)
    _ = await Window.next_frame()
  }
}

fn current_shot() -> Shot {
  match game.phase {
    :title => shots.opening(game.valley.village, @screen, game.time)
    :walking | :paused => shots.whiteout(game.journey.traveler, @screen)
    :ended if Window.matches_media("(prefers-reduced-motion: reduce)") =>
      shots.clearing(game.journey.traveler, @screen, @overlook, 1.0)
    :ended => shots.clearing(game.journey.traveler, @screen, @overlook, game.clearness)
  }
}

fn fit(canvas: HTMLCanvasElement, pen: CanvasRenderingContext2D) {
  ratio = min(window.device_pixel_ratio, 2.0)
  width = (@screen.x * ratio).to_int_clamped(1, 16384)
  height = (@screen.y * ratio).to_int_clamped(1, 16384)
  if canvas.width != width { canvas.width = width }
  if canvas.height != height { canvas.height = height }
  pen.set_transform(ratio, 0, 0, ratio, 0, 0)
}

pub view Landscape() {
  <canvas class="layer" aria-hidden="true" on.mount={await animate(element)}></canvas>
}
