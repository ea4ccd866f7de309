import test_tabs { BrowserTab, css, wait }
import ./testing/opening { open_title, set_out }
import ./testing/reading { has_first_prompt, position_of }
import ./testing/steering { give_up_and_look }
import ./testing/windows { middle_of }
import ./world/vector { Vector, at }

with test_tabs

type Pointer = mouse | finger

fn spot_on(tab: BrowserTab, target: Str) -> Vector { middle_of(tab.bounding_box(target)) }

// The spot is in the window's pixels.
fn press(tab: BrowserTab, pointer: Pointer, spot: Vector, held: Duration = 0s) {
  layer = css(if tab.count(css("dialog")) == 1 { "dialog" } else { "main" })
  box = tab.bounding_box(layer)
  match pointer {
    :mouse => {
      tab.point_at(layer, spot.x - box.x, spot.y - box.y)
      tab.pointer_down()
      wait(held)
      tab.pointer_up()
    }
    :finger => {
      tab.finger_down(layer, spot.x - box.x, spot.y - box.y)
      wait(held)
      tab.finger_up()
    }
  }
}

fn double_press(tab: BrowserTab, pointer: Pointer, button: Str) -> Vector {
  spot = spot_on(tab, button)
  press(tab, pointer, spot)
  wait(200ms)
  press(tab, pointer, spot)
  spot
}

test "a double click on Set out or Walk on doesn't mark the map, and a later click there does" {
  set_time_limit(120s)

  tab = open_title(frame_rate: 1, window: (1280, 800))
  _ = double_press(tab, :mouse, "Set out")
  expect tab.is_visible("Valley 1") and tab.count(css(".mark")) == 0
  press(tab, :mouse, spot_on(tab, css(".place-inn")))
  mark = position_of(tab, ".mark")
  tab.click("Pause")
  spot = double_press(tab, :mouse, "Walk on")
  expect position_of(tab, ".mark") == mark
  wait(1s)
  press(tab, :mouse, spot)
  expect spot_on(tab, css(".mark")).distance_to(spot) < 1.5
}

test "a double tap on one of the ending's buttons takes no bearing, and a key just after it does" {
  set_time_limit(120s)

  button = each("Set out from here", "Try again", "Next valley")
  tab = set_out(frame_rate: 1, window: (390, 844))
  wait(1s)
  tab.tap("Take a bearing on the church")
  give_up_and_look(tab)
  _ = double_press(tab, :finger, button)
  expect tab.count(css(".mark, .bearing")) == 0
  expect has_first_prompt(tab)
  give_up_and_look(tab)
  expect tab.count(css("details, .scored-bearing")) == 0
  tab.tap(button)
  wait(100ms)
  tab.press("1")
  expect tab.count(css(".bearing-church")) == 1
}

// All that a press on the walk's screen could change.
fn state(tab: BrowserTab) -> (Text, Int) {
  (tab.screen(), tab.count(css(".mark, .held, footer :focus")))
}

// The second press outlasts the half second, since a tap's click comes only as the finger lifts.
test "whatever takes the place of a button that starts a walk, a second press does nothing to it" {
  set_time_limit(120s)

  pointer = each(Pointer.all)
  (width, height) = each((390, 844), (568, 320), (1280, 800))
  tab = open_title(frame_rate: 1, window: (width, height))
  for button in ["Set out", "Walk on", "Try again", "Set out from here", "Next valley"] {
    if button != "Set out" { tab.press("escape") }
    if button != "Set out" and button != "Walk on" {
      tab.click("Give up and see where I am")
      wait(3s)
    }

    tab.hover(button)
    spot = spot_on(tab, button)
    press(tab, pointer, spot)
    expect tab.count(css(".walk")) == 1 and tab.count(css("dialog")) == 0
    before = state(tab)
    for (shift, held) in [(at(0.0, 0.0), 0s), (at(-25.0, 0.0), 0s), (at(20.0, -20.0), 300ms)] {
      wait(100ms)
      press(tab, pointer, spot + shift, held: held)
      expect (button, state(tab)) == (button, before)
    }

    wait(1s)
  }
}

test "a press is ignored exactly when it's within half a second and 30 pixels of the first" {
  set_time_limit(120s)

  // The map is behind Walk on, and also beside the pause, where a press is another way to walk on.
  pointer = each(Pointer.all)
  tab = set_out(frame_rate: 1, window: (1280, 800))
  for (gap, shift, marks) in [
    (480ms, at(0.0, 0.0), false), (520ms, at(0.0, 0.0), true),
    (0s, at(-29.0, 0.0), false), (0s, at(-31.0, 0.0), true),
    (300ms, at(-20.0, 21.0), false), (300ms, at(-22.0, 22.0), true),
  ] {
    for is_on_button in [true, false] {
      tab.press("i")
      before = position_of(tab, ".mark")
      tab.press("escape")
      spot = if is_on_button { spot_on(tab, "Walk on") } else { at(150.0, 600.0) }
      press(tab, pointer, spot)
      expect tab.count(css("dialog")) == 0
      wait(gap)
      press(tab, pointer, spot + shift)
      expect (gap, shift, position_of(tab, ".mark") != before) == (gap, shift, marks)
      wait(1s)
    }
  }
}

test "a press acts at once if a key began the walk, or the press before it was on the map" {
  tab = open_title(frame_rate: 1, window: (1280, 800))
  spot = spot_on(tab, "Set out")
  tab.hover("Set out")
  tab.press("enter")
  for shift in [at(0.0, 0.0), at(9.0, 0.0)] {
    press(tab, :mouse, spot + shift)
    expect spot_on(tab, css(".mark")).distance_to(spot + shift) < 1.5
  }
}
