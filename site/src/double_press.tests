import test_tabs { BrowserTab, css, open_tab, wait }
import ./reading { give_up, position_of }
import ./world/vector { Vector, at }

with test_tabs

type Pointer = mouse | finger

fn open_in(width: Int, height: Int) -> BrowserTab {
  tab = open_tab("/?valley=1")
  tab.set_frame_rate(1)
  tab.resize(width, height)
  tab
}

fn middle_of(tab: BrowserTab, target: Str) -> Vector {
  box = tab.bounding_box(target)
  at(box.x + box.width / 2.0, box.y + box.height / 2.0)
}

// The spot is in the window's pixels.
fn press(tab: BrowserTab, pointer: Pointer, spot: Vector, held: Duration = 0s) {
  match pointer {
    :mouse => {
      tab.point_at(css("body"), spot.x, spot.y)
      tab.pointer_down()
      wait(held)
      tab.pointer_up()
    }
    :finger => {
      tab.finger_down(css("body"), spot.x, spot.y)
      wait(held)
      tab.finger_up()
    }
  }
}

fn double_press(tab: BrowserTab, pointer: Pointer, button: Str) -> Vector {
  spot = middle_of(tab, button)
  press(tab, pointer, spot)
  wait(200ms)
  press(tab, pointer, spot)
  spot
}

test "a double click on Set out or Walk on doesn't mark the map, and a later click there does" {
  set_time_limit(120s)

  tab = open_in(1280, 800)
  _ = double_press(tab, :mouse, "Set out")
  expect tab.is_visible("Valley 1") and tab.count(css(".pencil")) == 0
  press(tab, :mouse, middle_of(tab, css(".place-inn")))
  mark = position_of(tab, ".pencil")
  tab.click("Pause")
  spot = double_press(tab, :mouse, "Walk on")
  expect position_of(tab, ".pencil") == mark
  wait(1s)
  press(tab, :mouse, spot)
  expect middle_of(tab, css(".pencil")).distance_to(spot) < 1.5
}

test "a double tap on one of the ending's buttons takes no bearing, and a key just after it does" {
  set_time_limit(120s)

  button = each("Set out from here", "Try again", "Next valley")
  tab = open_in(390, 844)
  tab.click("Set out")
  wait(1s)
  tab.tap("Take a bearing on the church")
  give_up(tab)
  _ = double_press(tab, :finger, button)
  expect tab.count(css(".pencil, .bearing")) == 0
  expect tab.has_text(css(".feeling"), "Stand and listen.")
  give_up(tab)
  expect tab.count(css("details, .sighting")) == 0
  tab.tap(button)
  wait(100ms)
  tab.press("1")
  expect tab.count(css(".bearing-church")) == 1
}
