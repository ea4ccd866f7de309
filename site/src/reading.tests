// Helpers for page tests, which read positions back from the page's drawings.
import test_tabs { BrowserTab, css, open_tab }
import ./world/vector { Vector, at }

pub fn set_out_seeing_sounds() -> BrowserTab {
  tab = open_tab("/?valley=1")
  tab.set_frame_rate(10)
  tab.click("Set out")
  tab.click("See the sounds")
  tab
}

fn pair(text: Str, separator: u8) -> Vector? {
  (x, y) = text.cut(separator)
  at(try x.to_float(), try (try y).to_float())
}

pub fn position_of(tab: BrowserTab, selector: Str) -> Vector {
  transform = tab.attribute(css(selector), "transform") else panic("it has no transform")
  pair(transform.replace("translate(", "").cut(')').0, ' ') else panic("it isn't translated")
}

pub fn points_of(tab: BrowserTab, selector: Str) -> List<Vector> {
  points = tab.attribute(css(selector), "points") else panic("it has no points")
  points.split(' ').list().map(point => pair(point, ',') else panic("that isn't a point"))
}

// Windows from a small phone's to a desktop's, of every shape.
pub fn window_sizes() -> List<(Int, Int)> {
  widths = [320, 481, 568, 683, 800, 960, 961, 1400]
  heights = [320, 480, 481, 650, 1000]
  widths
    .flat_map(width => heights.map(height => (width, height)))
    .filter(((width, height)) => width >= 568 or height >= 480)
}
