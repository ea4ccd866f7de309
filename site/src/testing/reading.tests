// How a page test reads back what the page shows.
import test_tabs { BrowserTab, css }
import ../world/vector { Vector, at }

fn pair(text: Str, separator: u8) -> Vector? {
  (x, y) = text.cut(separator)
  at(try x.to_float(), try (try y).to_float())
}

pub fn position_of(tab: BrowserTab, selector: Str) -> Vector {
  transform = tab.attribute(css(selector), "transform") else panic("it has no transform")
  pair(transform.replace("translate(", "").cut(')').0, ' ') else panic("it isn't translated")
}

pub fn points_of(tab: BrowserTab, selector: Str) -> List<Vector> {
  points = tab.attribute(css(selector), "points") else panic("it has no points")
  points.split(' ').list().map(point => pair(point, ',') else panic("that isn't a point"))
}

// How many degrees to her right the ring shows the wind.
pub fn wind_angle(tab: BrowserTab) -> F64 {
  transform = tab.attribute(css(".windward"), "transform") else ""
  transform.replace("rotate(", "").replace(")", "").to_float() else panic("it isn't rotated")
}

// How many degrees to her right the ring shows a sound.
pub fn sound_angle(tab: BrowserTab, voice: Str) -> F64 {
  spot = position_of(tab, ".sound-{voice}")
  Vector {}.bearing_to(at(spot.x, -spot.y)).to_degrees()
}

pub fn has_first_prompt(tab: BrowserTab) -> Bool {
  tab.has_text(css(".feeling"), "Stand and listen.")
}

// Each of the summary's figures after its label, as in "Walked 28 m".
pub fn figures(tab: BrowserTab) -> List<Text> { tab.texts(css("dl div")) }

// The summary's figure that has this label.
pub fn meters_of(tab: BrowserTab, label: Str) -> F64 {
  figure = figures(tab).first_where(it => it.starts_with(label)) else panic("it has no such figure")
  figure.replace("{label} ", "").strip_suffix(" m")?.to_float() else panic("it isn't in meters")
}
