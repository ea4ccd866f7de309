// The button Set out from here: where the new walk starts, and what the ending says of that.
import random
import test_tabs { BrowserTab, becomes_true, css, wait }
import ../testing/opening { set_out }
import ../testing/reading {
  figures, has_first_prompt, meters_of, points_of, position_of, wind_angle,
}
import ../testing/steering { give_up, give_up_and_look, hold, take_exact_fix, turn_to, walk }
import ../testing/windows { above_summary, are_apart, are_inside, resize, windows_that_fail }

with test_tabs

const button = "Set out from here"

// In so tall a window, the valley is drawn the same size whatever the summary holds.
const tall_window = (700, 1000)

fn go_south(tab: BrowserTab, meters: F64) {
  turn_to(tab, 180.0)
  walk(tab, meters)
}

// Walks straight at the first valley's inn, with the wind behind her so that it doesn't turn her.
// If she keeps busy on the way, the ending has a mark, and a list of bearings that has to scroll.
fn give_up_near_the_inn(tab: BrowserTab, keeps_busy: Bool = false) {
  turn_to(tab, 270.5)
  tab.set_frame_rate(1)
  if keeps_busy { tab.press("i") }
  for _ in 0..13 {
    if keeps_busy { tab.press("1") }
    hold(tab, "up", 8s)
  }

  give_up_and_look(tab, frame_rate: 1)
  expect meters_of(tab, "From the inn") == 58.0
}

test "the second ending starts where the first walk ended, and has nothing of that walk" {
  set_time_limit(120s)

  tab = set_out(sees_sounds: true)
  go_south(tab, 40.0)
  give_up_and_look(tab)
  finish = position_of(tab, ".finish")
  expect finish.distance_to(position_of(tab, ".start")) > 20.0
  expect figures(tab) == ["Time 0:14", "Walked 40 m", "By road 0 m", "From the inn 353 m"]
  expect tab.count(css(".summary p, .new-start")) == 0
  tab.click(button)
  expect tab.is_visible("Valley 1")
  give_up_and_look(tab)
  expect figures(tab) == ["Time 0:00", "Walked 0 m", "By road 0 m", "From the inn 353 m"]
  expect position_of(tab, ".start") == finish
  expect points_of(tab, ".track.line") == [finish, finish]
}

test "in the new walk she faces as she did, with a blank map, the first prompt and no bearings" {
  set_time_limit(120s)

  tab = set_out(sees_sounds: true)
  take_exact_fix(tab)
  go_south(tab, 40.0)
  turn_to(tab, 0.0)
  (traces, wind) = (css(".mark, .bearing, .report span"), wind_angle(tab))
  expect tab.count(traces) == 4 and not has_first_prompt(tab)
  give_up_and_look(tab)
  tab.click(button)
  wait(1s)
  expect tab.count(traces) == 0 and has_first_prompt(tab) and wind_angle(tab) == wind
  tab.press("1")
  expect tab.texts(css(".report")) == ["Church, facing north. No fix: there's no other fresh line."]
  give_up_and_look(tab)
  tab.click(css("summary"))
  expect tab.texts(css("li")) == ["Church, 99° to the right."]
  expect tab.count(css(".scored-bearing")) == 1 and tab.count(css(".scored-mark")) == 0
}

test "she sets out from a road, and her first steps are on packed snow" {
  set_time_limit(120s)

  tab = set_out(sees_sounds: true)
  go_south(tab, 55.0)
  tab.key_down("up")
  expect becomes_true(10s, () => tab.is_visible("Packed snow. This is a road."))
  tab.key_up("up")
  give_up_and_look(tab)

  // The road lies from 59 to 66 meters along her way, so she's at its very edge.
  expect meters_of(tab, "Walked") == 59.0
  finish = position_of(tab, ".finish")
  tab.click(button)
  hold(tab, "up", 1s)
  expect tab.is_visible("Packed snow. This is a road.")
  give_up_and_look(tab)
  expect figures(tab)[..3] == ["Time 0:01", "Walked 4 m", "By road 4 m"]
  expect position_of(tab, ".start").distance_to(finish) < 0.2
}

test "58 meters from the inn is too near, so she starts where her track was 100 from it" {
  set_time_limit(120s)

  tab = set_out(sees_sounds: true)
  give_up_near_the_inn(tab)
  _ = resize(tab, tall_window.0, tall_window.1, settle: 1s)
  track = points_of(tab, ".track.line")
  tab.click(button)
  give_up_and_look(tab)
  expect 100.0 <= meters_of(tab, "From the inn") <= 102.0
  expect track.has(position_of(tab, ".start"))
}

test "the crow flies from the new start, and at the inn she can only try that walk again" {
  set_time_limit(120s)

  tab = set_out(sees_sounds: true)
  give_up_near_the_inn(tab)
  tab.click(button)
  tab.key_down("up")
  expect becomes_true(40s, () => tab.is_visible("You reach the inn"))
  tab.key_up("up")
  expect tab.texts(css("dt")) == ["Time", "Walked", "By road", "As the crow flies"]
  expect meters_of(tab, "As the crow flies").is_near(86.0, 1.0)
  wait(8s)
  expect tab.texts(css(".summary button")) == ["Next valley", "Try again"]
  expect tab.count(css(".finish")) == 1 and tab.count(css(".summary p, .new-start")) == 0
  tab.click("Try again")
  give_up_and_look(tab)
  expect 100.0 <= meters_of(tab, "From the inn") <= 102.0
}

test "Try again keeps the new start, and a reload or the next valley has the usual one" {
  set_time_limit(120s)

  tab = set_out(sees_sounds: true)
  go_south(tab, 40.0)
  give_up_and_look(tab)
  (usual, moved) = (position_of(tab, ".start"), position_of(tab, ".finish"))
  tab.click(button)
  give_up_and_look(tab)
  expect tab.address() == "/?valley=1"
  choice = each("Try again", "reload", "Next valley")
  if choice == "reload" { tab.reload() }
  tab.click(if choice == "reload" { "Set out" } else { choice })
  give_up_and_look(tab)
  match choice {
    "Try again" => expect position_of(tab, ".start") == moved
    "reload" => expect position_of(tab, ".start") == usual
    else => expect meters_of(tab, "From the inn") == 376.0
  }
}

test "she sets out from a cottage's wall, and the first prompt stays while she stands there" {
  set_time_limit(120s)

  tab = set_out(frame_rate: 1, sees_sounds: true)
  walk(tab, 84.0)
  expect tab.is_visible("A cottage. Nobody comes to the door.")
  give_up_and_look(tab)
  finish = position_of(tab, ".finish")
  tab.click(button)
  wait(2s)
  expect has_first_prompt(tab)
  give_up_and_look(tab)
  expect position_of(tab, ".start") == finish
}

test "a start on either side of a building doesn't cover its name, with or without a bearing" {
  set_time_limit(120s)

  // She stops just south of the chapel, or just north of it.
  tab = set_out(sees_sounds: true)
  turn_to(tab, each(298.0, 318.0))
  tab.set_frame_rate(1)
  walk(tab, 64.4)
  give_up_and_look(tab)
  for has_bearing in [false, true] {
    tab.click(button)
    if has_bearing { tab.press("1") }
    give_up_and_look(tab)
    expect position_of(tab, ".start").distance_to(position_of(tab, ".name-chapel")) < 20.0
    for (width, height) in [(360, 640), (1280, 800)] {
      tab.resize(width, height)
      wait(1s)
      expect not tab.bounding_box(css(".start")).overlaps(tab.bounding_box(css(".name-chapel")))
    }
  }
}

test "the button waits as the others do, and by keyboard she can set out again and again" {
  set_time_limit(120s)

  tab = set_out(sees_sounds: true)
  turn_to(tab, 270.5)
  tab.set_frame_rate(2)
  for (key, left) in [("enter", "339"), ("space", "325"), ("enter", "311")] {
    walk(tab, 14.0)
    tab.press("escape")
    tab.press_in("Give up and see where I am", "enter")
    expect figures(tab) == ["Time 0:05", "Walked 14 m", "By road 0 m", "From the inn {left} m"]
    wait(1s)
    expect tab.is_disabled(button)
    wait(1s)
    for _ in 0..3 { tab.press("tab") }
    expect tab.is_focused(button)
    tab.press(key)
  }
}

test "the pause's hints mention the button" {
  tab = set_out(sees_sounds: true)
  tab.click("Pause")
  expect tab.has_text(css("dialog"), "If you give up, Set out from here")
}

test "in any window, with or without a touch screen, the three buttons are in view and apart" {
  set_time_limit(120s)

  tab = set_out(has_touch_screen: each(false, true))
  tab.press("1")
  give_up_and_look(tab)
  spoiled_in = windows_that_fail(tab, window => {
    boxes = tab.bounding_boxes(css(".summary button"))
    expect boxes.size == 3
    are_inside(boxes, window) and are_apart(boxes) and boxes.all(box => box.height >= 30.0)
  })

  expect spoiled_in == []
}

test "in valley 682 the ending says and shows her new start, and she starts there" {
  set_time_limit(120s)

  tab = set_out(valley: 682, frame_rate: 1, window: tall_window)
  hold(tab, "up", 60s)
  give_up_and_look(tab)
  expect meters_of(tab, "From the inn") == 130.0
  expect tab.texts(css(".summary p"))
    == ["Set out from here starts 52 m away, back along your track: too little can be heard here."]
  spot = position_of(tab, ".new-start")
  tab.click(button)
  expect not tab.has_text(css("main"), "back along")
  give_up_and_look(tab)
  expect position_of(tab, ".start") == spot and meters_of(tab, "From the inn") == 180.0
  expect tab.count(css(".summary p, .new-start")) == 0
}

// In each of these valleys, the first walk ends where another can't begin.
test "walk after walk, she starts where she stood unless the ending said and showed otherwise" {
  set_time_limit(120s)

  (valley, seconds) = each((3, 14s), (682, 70s))
  var rng = random.new(u64(valley)), moves = 0
  tab = set_out(valley: valley, frame_rate: 1, window: tall_window)
  hold(tab, "up", seconds)
  give_up_and_look(tab)
  for _ in 0..5 {
    is_warned = tab.count(css(".summary p")) == 1
    expect is_warned == (tab.count(css(".new-start")) == 1)
    (stood, track) = (position_of(tab, ".finish"), points_of(tab, ".track.line"))
    promised = if is_warned { position_of(tab, ".new-start") } else { stood }
    expect track.has(promised) and is_warned == (promised != stood)
    if is_warned { moves += 1 }
    tab.click(button)
    tab.set_frame_rate(1)
    hold(tab, "right", 1s * rng.below(4))
    hold(tab, "up", 1s * rng.below(15))
    give_up_and_look(tab)
    expect position_of(tab, ".start") == promised
  }

  expect 0 < moves < 5
}

test "where a sleigh starts, she's told that it would be in the way, before the button can be pressed" {
  set_time_limit(120s)

  tab = set_out(valley: 3, frame_rate: 1)
  hold(tab, "up", 14s)
  give_up(tab)
  expect tab.is_disabled(button)
  expect tab.attribute(button, "aria-describedby") == "warning"
  expect tab.texts(css("#warning"))
    == ["Set out from here starts 3 m away, back along your track: a sleigh would be in the way."]
}

test "near the inn, the warning, the buttons, the spot and a figure are all in view in any window" {
  set_time_limit(240s)

  tab = set_out(has_touch_screen: each(false, true), sees_sounds: true)
  give_up_near_the_inn(tab, keeps_busy: true)
  expect tab.texts(css(".summary p"))
    == ["Set out from here starts 42 m away, back along your track: the inn is too near."]
  tab.click(css("summary"))
  spoiled_in = windows_that_fail(tab, settle: 1s, window => {
    in_summary = tab.bounding_boxes(css(".summary :is(p, button)"))
    (on_track, room) =
      (tab.bounding_boxes(css(".new-start, .scored-mark")), above_summary(tab, window))
    expect (in_summary.size, on_track.size) == (4, 2)
    are_inside(in_summary, window)
      and are_apart(in_summary)
      and are_inside(on_track, room)
      and room.height > 0.2 * window.height
  })

  expect spoiled_in == []
}
