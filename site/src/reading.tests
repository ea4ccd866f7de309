// Helpers for page tests, which read positions back from the page's drawings, and steer her.
import test_tabs { BrowserTab, css, open_tab, wait }
import ./world/vector { Vector, at, turn_between }

pub fn set_out_seeing_sounds() -> BrowserTab {
  tab = open_tab("/?valley=1")
  tab.set_frame_rate(10)
  tab.click("Set out")
  tab.click("See the sounds")
  tab
}

fn pair(text: Str, separator: u8) -> Vector? {
  (x, y) = text.cut(separator)
  at(try x.to_float(), try (try y).to_float())
}

pub fn position_of(tab: BrowserTab, selector: Str) -> Vector {
  transform = tab.attribute(css(selector), "transform") else panic("it has no transform")
  pair(transform.replace("translate(", "").cut(')').0, ' ') else panic("it isn't translated")
}

pub fn points_of(tab: BrowserTab, selector: Str) -> List<Vector> {
  points = tab.attribute(css(selector), "points") else panic("it has no points")
  points.split(' ').list().map(point => pair(point, ',') else panic("that isn't a point"))
}

// How many degrees to her right the ring shows the wind.
pub fn wind_angle(tab: BrowserTab) -> F64 {
  transform = tab.attribute(css(".windward"), "transform") else ""
  transform.replace("rotate(", "").replace(")", "").to_float() else panic("it isn't rotated")
}

// Drags her round to a compass bearing, in the first valley, whose wind is from 90 degrees.
pub fn turn_to(tab: BrowserTab, degrees: F64) {
  turn = turn_between((90.0 - wind_angle(tab)).to_radians(), degrees.to_radians()).to_degrees()
  from = if turn > 0.0 { 200.0 } else { 1000.0 }
  tab.point_at(css("div.gaze"), from, 100.0)
  tab.pointer_down()
  tab.point_at(css("div.gaze"), from + (4.0 * turn).round(), 100.0)
  tab.pointer_up()
}

// Walks her so far through deep snow, to within a frame.
pub fn walk(tab: BrowserTab, meters: F64) {
  tab.key_down("up")
  wait(Duration.from_float_seconds(meters / 2.8) else panic("that's too far"))
  tab.key_up("up")
}

// Taps the map so many percent across and down its drawing.
pub fn tap_map(tab: BrowserTab, across: F64, down: F64) {
  tab.finger_down(css(".sheet"), 7.0 * (across - 50.0), 5.2 * (down - 50.0))
  tab.finger_up()
}

// Gives up, and waits for the snow to clear.
pub fn give_up(tab: BrowserTab) {
  tab.click("Pause")
  tab.click("Give up and see where I am")
  tab.set_frame_rate(1)
  wait(8s)
  tab.set_frame_rate(10)
}

// Windows from a small phone's to a desktop's, of every shape.
pub fn window_sizes() -> List<(Int, Int)> {
  widths = [320, 481, 568, 683, 800, 960, 961, 1400]
  heights = [320, 480, 481, 650, 1000]
  widths
    .flat_map(width => heights.map(height => (width, height)))
    .filter(((width, height)) => width >= 568 or height >= 480)
}
