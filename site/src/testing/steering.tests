// How a page test plays her part.
import test_tabs { BrowserTab, css, wait }
import ../world/vector { Vector, turn_between }
import ./opening { usual_frame_rate }
import ./reading { wind_angle }

pub fn hold(tab: BrowserTab, key: Str, time: Duration) {
  tab.key_down(key)
  wait(time)
  tab.key_up(key)
}

// Walks her so far through deep snow, to within a frame.
pub fn walk(tab: BrowserTab, meters: F64) {
  hold(tab, "up", Duration.from_float_seconds(meters / 2.8) else panic("that's too far"))
}

// Drags her up to 180 degrees to the right, or to the left if they're negative, at 4 pixels each.
pub fn turn_by(tab: BrowserTab, degrees: F64) {
  from = if degrees > 0.0 { 200.0 } else { 1000.0 }
  tab.point_at(css("div.gaze"), from, 100.0)
  tab.pointer_down()
  tab.point_at(css("div.gaze"), from + (4.0 * degrees).round(), 100.0)
  tab.pointer_up()
}

// Turns her to a compass bearing, in the first valley, whose wind is from 90 degrees.
pub fn turn_to(tab: BrowserTab, degrees: F64) {
  heading = 90.0 - wind_angle(tab)
  turn_by(tab, turn_between(heading.to_radians(), degrees.to_radians()).to_degrees())
}

// Faces a compass bearing in the first valley, and presses a landmark's key.
pub fn take_bearing(tab: BrowserTab, degrees: F64, key: Str) {
  turn_to(tab, degrees)
  tab.press(key)
}

// These are the true bearings of the church and the chapel from the first valley's start.
pub fn take_exact_fix(tab: BrowserTab) {
  take_bearing(tab, 246.7, "1")
  take_bearing(tab, 303.3, "2")
}

// Clicks a spot that's given in the map's own units.
pub fn click_map(tab: BrowserTab, spot: Vector) {
  tab.point_at(css(".sheet"), spot.x, spot.y)
  tab.pointer_down()
  tab.pointer_up()
}

// Taps the map so many percent across and down its drawing.
pub fn tap_map(tab: BrowserTab, across: F64, down: F64) {
  tab.finger_down(css(".sheet"), 7.0 * (across - 50.0), 5.2 * (down - 50.0))
  tab.finger_up()
}

pub fn give_up(tab: BrowserTab) {
  tab.click("Pause")
  tab.click("Give up and see where I am")
}

// Also waits for the snow to clear, and leaves the page at this frame rate.
pub fn give_up_and_look(tab: BrowserTab, frame_rate: Int = usual_frame_rate) {
  give_up(tab)
  tab.set_frame_rate(1)
  wait(8s)
  tab.set_frame_rate(frame_rate)
}
