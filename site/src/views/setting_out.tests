// The numbered tests are the cases in the ticket on setting out again. Case 7 is with the map's.
import test_tabs { BrowserTab, becomes_true, css, wait }
import ../testing/opening { set_out }
import ../testing/reading {
  figures, has_first_prompt, meters_of, points_of, position_of, wind_angle,
}
import ../testing/steering { give_up_and_look, hold, take_exact_fix, turn_to, walk }
import ../testing/windows { are_apart, are_inside, windows_that_fail }

with test_tabs

const button = "Set out from here"

fn go_south(tab: BrowserTab, meters: F64) {
  turn_to(tab, 180.0)
  walk(tab, meters)
}

// The wind is behind her, so it doesn't turn her.
fn give_up_near_the_inn() -> BrowserTab {
  tab = set_out(sees_sounds: true)
  turn_to(tab, 270.5)
  tab.set_frame_rate(1)
  hold(tab, "up", 104s)
  give_up_and_look(tab)
  expect meters_of(tab, "From the inn").is_near(60.0, 2.0)
  tab
}

test "case 1: the second ending starts where the first walk ended, and has nothing of that walk" {
  set_time_limit(120s)

  tab = set_out(sees_sounds: true)
  go_south(tab, 40.0)
  give_up_and_look(tab)
  finish = position_of(tab, ".finish")
  expect finish.distance_to(position_of(tab, ".start")) > 20.0
  expect figures(tab) == ["Time 0:14", "Walked 40 m", "By road 0 m", "From the inn 353 m"]
  expect tab.count(css(".summary p, .new-start")) == 0
  tab.click(button)
  expect tab.is_visible("Valley 1")
  give_up_and_look(tab)
  expect figures(tab) == ["Time 0:00", "Walked 0 m", "By road 0 m", "From the inn 353 m"]
  expect position_of(tab, ".start") == finish
  expect points_of(tab, ".track.line") == [finish, finish]
}

test "case 2: she faces as she did, with a blank map, the first prompt and no bearings" {
  set_time_limit(120s)

  tab = set_out(sees_sounds: true)
  take_exact_fix(tab)
  go_south(tab, 40.0)
  turn_to(tab, 0.0)
  (traces, wind) = (css(".pencil, .bearing, .report span"), wind_angle(tab))
  expect tab.count(traces) == 4 and not has_first_prompt(tab)
  give_up_and_look(tab)
  tab.click(button)
  wait(1s)
  expect tab.count(traces) == 0 and has_first_prompt(tab) and wind_angle(tab) == wind
  tab.press("1")
  expect tab.texts(css(".report")) == ["Church, facing north. No fix: there's no other fresh line."]
  give_up_and_look(tab)
  tab.click(css("summary"))
  expect tab.texts(css("li")) == ["Church, 99° to the right."]
  expect tab.count(css(".sighting")) == 1 and tab.count(css(".miss")) == 0
}

test "case 3: she sets out from a road, and her first steps are on packed snow" {
  set_time_limit(120s)

  tab = set_out(sees_sounds: true)
  go_south(tab, 55.0)
  tab.key_down("up")
  expect becomes_true(10s, () => tab.is_visible("Packed snow. This is a road."))
  tab.key_up("up")
  give_up_and_look(tab)

  // The road lies from 59 to 66 meters along her way, so she's at its very edge.
  expect meters_of(tab, "Walked") == 59.0
  finish = position_of(tab, ".finish")
  tab.click(button)
  hold(tab, "up", 1s)
  expect tab.is_visible("Packed snow. This is a road.")
  give_up_and_look(tab)
  expect figures(tab)[..3] == ["Time 0:01", "Walked 4 m", "By road 4 m"]
  expect position_of(tab, ".start").distance_to(finish) < 0.2
}

test "case 4: 60 meters from the inn is too near, so she starts where her track was 100 from it" {
  set_time_limit(120s)

  // In so tall a window, the valley is drawn the same size whatever the summary holds.
  tab = give_up_near_the_inn()
  tab.resize(700, 1000)
  wait(1s)
  track = points_of(tab, ".track.line")
  tab.click(button)
  give_up_and_look(tab)
  expect 100.0 <= meters_of(tab, "From the inn") <= 102.0
  expect track.has(position_of(tab, ".start"))
}

test "case 5: the crow flies from the new start, and at the inn she can only try that walk again" {
  set_time_limit(120s)

  tab = give_up_near_the_inn()
  tab.click(button)
  tab.set_frame_rate(1)
  tab.key_down("up")
  expect becomes_true(40s, () => tab.is_visible("You reach the inn"))
  tab.key_up("up")
  expect tab.texts(css("dt")) == ["Time", "Walked", "By road", "As the crow flies"]
  expect meters_of(tab, "As the crow flies").is_near(86.0, 1.0)
  wait(8s)
  expect tab.texts(css(".summary button")) == ["Next valley", "Try again"]
  expect tab.count(css(".finish")) == 1 and tab.count(css(".summary p, .new-start")) == 0
  tab.click("Try again")
  give_up_and_look(tab)
  expect 100.0 <= meters_of(tab, "From the inn") <= 102.0
}

test "case 6: Try again keeps the new start, and a reload or the next valley has the usual one" {
  set_time_limit(120s)

  tab = set_out(sees_sounds: true)
  go_south(tab, 40.0)
  give_up_and_look(tab)
  (usual, moved) = (position_of(tab, ".start"), position_of(tab, ".finish"))
  tab.click(button)
  give_up_and_look(tab)
  expect tab.address() == "/?valley=1"
  choice = each("Try again", "reload", "Next valley")
  if choice == "reload" { tab.reload() }
  tab.click(if choice == "reload" { "Set out" } else { choice })
  give_up_and_look(tab)
  match choice {
    "Try again" => expect position_of(tab, ".start") == moved
    "reload" => expect position_of(tab, ".start") == usual
    else => expect meters_of(tab, "From the inn") == 376.0
  }
}

test "she sets out from a cottage's wall, and the first prompt stays while she stands there" {
  set_time_limit(120s)

  tab = set_out(frame_rate: 1, sees_sounds: true)
  walk(tab, 84.0)
  expect tab.is_visible("A cottage. Nobody comes to the door.")
  give_up_and_look(tab)
  finish = position_of(tab, ".finish")
  tab.click(button)
  wait(2s)
  expect has_first_prompt(tab)
  give_up_and_look(tab)
  expect position_of(tab, ".start") == finish
}

test "a start on either side of a building doesn't cover its name, with or without a bearing" {
  set_time_limit(120s)

  // She stops just south of the chapel, or just north of it.
  tab = set_out(sees_sounds: true)
  turn_to(tab, each(298.0, 318.0))
  tab.set_frame_rate(1)
  walk(tab, 64.4)
  give_up_and_look(tab)
  for has_bearing in [false, true] {
    tab.click(button)
    if has_bearing { tab.press("1") }
    give_up_and_look(tab)
    expect position_of(tab, ".start").distance_to(position_of(tab, ".name-chapel")) < 20.0
    for (width, height) in [(360, 640), (1280, 800)] {
      tab.resize(width, height)
      wait(1s)
      expect not tab.bounding_box(css(".start")).overlaps(tab.bounding_box(css(".name-chapel")))
    }
  }
}

test "the button waits as the others do, and by keyboard she can set out again and again" {
  set_time_limit(120s)

  tab = set_out(sees_sounds: true)
  turn_to(tab, 270.5)
  tab.set_frame_rate(2)
  for (key, left) in [("enter", "339"), ("space", "325"), ("enter", "311")] {
    walk(tab, 14.0)
    tab.press("escape")
    tab.press_in("Give up and see where I am", "enter")
    expect figures(tab) == ["Time 0:05", "Walked 14 m", "By road 0 m", "From the inn {left} m"]
    wait(1s)
    expect tab.is_disabled(button)
    wait(1s)
    for _ in 0..3 { tab.press("tab") }
    expect tab.is_focused(button)
    tab.press(key)
  }
}

test "the hints mention it" {
  tab = set_out(sees_sounds: true)
  tab.click("Pause")
  expect tab.has_text(css("dialog"), "If you give up, Set out from here")
}

test "in any window, with or without a touch screen, the three buttons are in view and apart" {
  set_time_limit(120s)

  tab = set_out(has_touch_screen: each(false, true))
  tab.press("1")
  give_up_and_look(tab)
  spoiled_in = windows_that_fail(tab, window => {
    boxes = tab.bounding_boxes(css(".summary button"))
    expect boxes.size == 3
    are_inside(boxes, window) and are_apart(boxes) and boxes.all(box => box.height >= 30.0)
  })

  expect spoiled_in == []
}
