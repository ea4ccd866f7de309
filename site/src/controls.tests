// These read her heading from where the ring shows the wind, and her walking from the chapel.
import test_tabs { BrowserTab, css, wait }
import ./testing/opening { set_out }
import ./testing/reading { has_first_prompt, position_of, wind_angle }
import ./testing/steering { hold }

with test_tabs

fn is_still(tab: BrowserTab) -> Bool {
  before = position_of(tab, ".sound-chapel_bell")
  wait(500ms)
  position_of(tab, ".sound-chapel_bell") == before
}

// In the first valley she starts facing 251.5 degrees, and the wind is from 90.
const first_angle = -161.5

test "a key turns her 100 degrees a second, until it's let go" {
  set_time_limit(120s)

  tab = set_out(frame_rate: 50, sees_sounds: true)
  wait(500ms)
  expect wind_angle(tab) == first_angle
  hold(tab, "left", 1s)
  expect wind_angle(tab).is_near(first_angle + 100.0, 6.0) and is_still(tab)
}

test "two keys for one control hold it until both are up, and opposite keys cancel" {
  tab = set_out(sees_sounds: true)
  tab.key_down("up")
  tab.key_down("w")
  tab.key_up("up")
  expect not is_still(tab)
  tab.key_down("s")
  expect is_still(tab)
}

test "dragging turns her, and moving the mouse afterward doesn't" {
  tab = set_out(sees_sounds: true)
  tab.point_at(css("div.gaze"), 1100.0, 300.0)
  tab.pointer_down()
  tab.point_at(css("div.gaze"), 900.0, 300.0)
  tab.pointer_up()
  tab.point_at(css("div.gaze"), 1000.0, 300.0)
  expect wind_angle(tab) == first_angle + 50.0
}

test "one finger walks while another turns, and an interrupted touch stops her" {
  tab = set_out(sees_sounds: true)
  tab.finger_down("Walk", 20.0, 20.0)
  tab.finger_down(css("div.gaze"), 1100.0, 300.0, finger: 2)
  tab.finger_move(css("div.gaze"), 940.0, 300.0, finger: 2)
  expect wind_angle(tab).is_near(first_angle + 40.0, 1.0) and not is_still(tab)
  tab.cancel_touch()
  expect is_still(tab)
}

test "letting go of Walk somewhere else still stops her" {
  tab = set_out(sees_sounds: true)
  tab.hover("Walk")
  tab.pointer_down()
  tab.point_at(css("div.gaze"), 1000.0, 300.0)
  expect not is_still(tab)
  tab.pointer_up()
  expect is_still(tab)
}

test "a pause lets go of the keys, and stops the bells' clock" {
  tab = set_out(sees_sounds: true)
  tab.key_down("up")
  wait(1s)
  tab.click("Pause")
  wait(3s)
  tab.click("Walk on")
  expect tab.count(css(".sound-church_bell .struck")) == 1
  expect is_still(tab)
}

fn is_untouched(tab: BrowserTab) -> Bool {
  tab.count(css(".bearing, .mark")) == 0 and has_first_prompt(tab)
}

test "a key does nothing while Ctrl, Alt or Meta is held, and acts once they're let go" {
  set_time_limit(120s)

  tab = set_out(frame_rate: 2, sees_sounds: true)
  for modifier in ["ctrl", "alt", "meta"] {
    tab.key_down(modifier)
    for key in ["1", "i", "w", "d"] { hold(tab, key, 1s) }
    tab.key_up(modifier)
    expect (modifier, is_untouched(tab), wind_angle(tab)) == (modifier, true, first_angle)
  }

  for key in ["1", "i", "w", "d"] { hold(tab, key, 1s) }
  expect tab.count(css(".bearing, .mark")) == 2 and tab.is_visible("Deep snow.")
  expect wind_angle(tab) != first_angle
}

test "the right mouse button does nothing, and nor does a click on the map's caption" {
  set_time_limit(120s)

  tab = set_out(frame_rate: 2)
  for target in [css(".sheet"), "Take a bearing on the church", "Walk"] {
    tab.right_click(target)
    wait(1s)
    expect (target, is_untouched(tab)) == (target, true)
  }

  tab.click(css("figcaption"))
  expect is_untouched(tab)
}
