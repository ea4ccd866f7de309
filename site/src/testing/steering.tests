// How a page test plays her part.
import test_tabs { BrowserTab, css, wait }
import ../world/vector { turn_between }
import ./reading { wind_angle }

// Drags her round to a compass bearing, in the first valley, whose wind is from 90 degrees.
pub fn turn_to(tab: BrowserTab, degrees: F64) {
  turn = turn_between((90.0 - wind_angle(tab)).to_radians(), degrees.to_radians()).to_degrees()
  from = if turn > 0.0 { 200.0 } else { 1000.0 }
  tab.point_at(css("div.gaze"), from, 100.0)
  tab.pointer_down()
  tab.point_at(css("div.gaze"), from + (4.0 * turn).round(), 100.0)
  tab.pointer_up()
}

// Walks her so far through deep snow, to within a frame.
pub fn walk(tab: BrowserTab, meters: F64) {
  tab.key_down("up")
  wait(Duration.from_float_seconds(meters / 2.8) else panic("that's too far"))
  tab.key_up("up")
}

// Taps the map so many percent across and down its drawing.
pub fn tap_map(tab: BrowserTab, across: F64, down: F64) {
  tab.finger_down(css(".sheet"), 7.0 * (across - 50.0), 5.2 * (down - 50.0))
  tab.finger_up()
}

// Gives up, and waits for the snow to clear.
pub fn give_up(tab: BrowserTab) {
  tab.click("Pause")
  tab.click("Give up and see where I am")
  tab.set_frame_rate(1)
  wait(8s)
  tab.set_frame_rate(10)
}
