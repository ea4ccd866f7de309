// What fingers do on the map.
import test_tabs { BrowserTab, css, wait }
import ../reading { give_up, position_of, set_out_seeing_sounds, turn_to }
import ../world/vector { Vector, at }

with test_tabs

// These places are in the window's pixels.
fn land(tab: BrowserTab, finger: Int, spot: Vector) {
  tab.finger_down(css("main"), spot.x, spot.y, finger: finger)
}

fn slide(tab: BrowserTab, finger: Int, spot: Vector) {
  tab.finger_move(css("main"), spot.x, spot.y, finger: finger)
}

fn with_a_fix_on_a_phone() -> BrowserTab {
  tab = set_out_seeing_sounds()
  for (degrees, key) in [(246.7, "1"), (303.3, "2")] {
    turn_to(tab, degrees)
    tab.press(key)
  }

  tab.resize(390, 844)
  wait(1s)
  tab
}

test "a pinch or a slide on the map leaves her fix where it was" {
  set_time_limit(120s)

  tab = with_a_fix_on_a_phone()
  fix = position_of(tab, ".pencil")
  land(tab, 1, at(160.0, 200.0))
  land(tab, 2, at(220.0, 200.0))
  slide(tab, 1, at(110.0, 200.0))
  slide(tab, 2, at(270.0, 200.0))
  tab.finger_up(finger: 1)
  tab.finger_up(finger: 2)
  expect position_of(tab, ".pencil") == fix
  land(tab, 1, at(160.0, 200.0))
  slide(tab, 1, at(200.0, 200.0))
  tab.finger_up()
  expect position_of(tab, ".pencil") == fix
  give_up(tab)
  expect tab.texts(css(".miss")) == ["0 m off"]
}
