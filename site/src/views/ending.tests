import test_tabs { BrowserTab, css, wait }
import ../testing/opening { set_out }
import ../testing/reading { points_of, position_of }
import ../testing/steering { give_up }
import ../testing/windows { window_sizes }
import ../world/sketch { to_map }
import ../world/valley { Valley }
import ../world/vector { Vector, at }

with test_tabs

// Drags her round until a sound is so many degrees to her right.
fn face(tab: BrowserTab, sound: Str, degrees: F64) {
  spot = position_of(tab, ".sound-{sound}")
  angle = Vector {}.bearing_to(at(spot.x, -spot.y)).to_degrees()
  tab.point_at(css("div.gaze"), 640.0, 100.0)
  tab.pointer_down()
  tab.point_at(css("div.gaze"), 640.0 + 4.0 * (angle - degrees), 100.0)
  tab.pointer_up()
}

// By the map, the inn is 24 degrees to the right of the church. Near it, she follows the fiddle.
fn walk_to_the_inn(tab: BrowserTab) {
  tab.set_frame_rate(1)
  face(tab, "church_bell", -24.0)

  // She first backs up 14 meters, so that her track isn't the shortest one.
  tab.key_down("down")
  wait(10s)
  tab.key_up("down")
  tab.key_down("up")
  for _ in 0..60 {
    wait(3s)
    if tab.is_visible("You reach the inn") { break }
    if tab.count(css(".sound-fiddle")) == 1 { face(tab, "fiddle", 0.0) }
  }

  tab.key_up("up")
}

// How many meters of the straight line to the inn are road.
fn road_on_the_way(valley: Valley) -> F64 {
  (start, inn) = (valley.start.position, valley.village.inn)
  line = List.filled_by(353, meter => start.part_way(inn, F64(meter) / 353.0))
  F64(line.count(point => valley.village.ground_at(point) == :road))
}

pub fn figure(tab: BrowserTab, position: Int) -> F64 {
  tab.texts(css("dd"))[position].replace(" m", "").to_float() else panic("it isn't in meters")
}

test "steering by the sounds gets her to the inn, and the snow clears to show her track" {
  set_time_limit(120s)
  tab = set_out(sees_sounds: true)
  walk_to_the_inn(tab)
  expect tab.is_visible("You reach the inn")
  figures = tab.texts(css("dd"))

  // The inn's middle is 353 meters from the start, and she stops 15 short of that.
  expect figure(tab, 3).is_near(338.0, 2.0)
  expect figure(tab, 1).is_near(338.0 + 2.0 * 14.0, 4.0)
  expect figure(tab, 2).is_near(road_on_the_way(Valley(1)), 3.0)

  wait(8s)
  track = points_of(tab, ".track.line")
  expect track.first() == position_of(tab, ".start")

  // A meter is about 1.4 pixels there, and she backed away to the east.
  expect ((track.map(point => point.x).max() else 0.0) - track[0].x).is_near(19.0, 4.0)
  expect track[track.size - 1].distance_to(position_of(tab, ".name-inn")) < 25.0
  sky = tab.color_at(css("canvas"), 2.0, 2.0)
  expect sky.b > sky.r + 30
  expect tab.texts(css("dd")) == figures
}

test "giving up shows how far she got, and trying again starts afresh" {
  set_time_limit(120s)
  tab = set_out(sees_sounds: true)
  tab.key_down("up")
  wait(10s)
  tab.key_up("up")
  tab.click("Pause")
  tab.click("Give up and see where I am")
  wait(7s)

  // That's ten seconds at 2.8 m/s, west-southwest, which is left and a little down the picture.
  expect tab.texts(css("dl div"))
    == ["Time 0:10", "Walked 28 m", "By road 0 m", "From the inn 327 m"]
  moved = position_of(tab, ".finish") - position_of(tab, ".start")
  expect -42.0 < moved.x < -34.0 and 4.0 < moved.y < 9.0

  tab.click("Try again")
  expect tab.is_visible("Valley 1")
  tab.click("Pause")
  tab.click("Give up and see where I am")
  expect tab.texts(css("dl div"))
    == ["Time 0:00", "Walked 0 m", "By road 0 m", "From the inn 353 m"]
  expect tab.is_disabled("Next valley")
  wait(2s)
  tab.click("Next valley")
  expect tab.is_visible("Valley 2")

  // She starts from the new valley's own start, and the keys still work.
  tab.press("escape")
  tab.click("Give up and see where I am")
  second = Valley(2)
  expect figure(tab, 3) == second.start.position.distance_to(second.village.inn).round()
}

test "in a small window, the summary doesn't hide a start in the far south" {
  set_time_limit(120s)

  tab = set_out(valley: 898, frame_rate: 1, window: (800, 600))
  tab.click("Pause")
  tab.click("Give up and see where I am")
  wait(8s)
  expect not tab.bounding_box(css(".start circle")).overlaps(tab.bounding_box(css(".summary")))
}

test "in any window, the whole floor of the valley shows above the summary" {
  set_time_limit(120s)

  // Pencil marks show where the floor's four ends are drawn.
  tab = set_out(frame_rate: 1, sees_sounds: true)
  tab.key_down("up")
  for end in [at(0.0, -200.0), at(0.0, 200.0), at(-300.0, 0.0), at(300.0, 0.0)] {
    wait(3s)
    tab.point_at(css(".sheet"), to_map(end).x, to_map(end).y)
    tab.pointer_down()
    tab.pointer_up()
  }

  tab.click("Pause")
  tab.click("Give up and see where I am")
  wait(8s)
  var hidden_in = List<(Int, Int)>()
  for (width, height) in window_sizes() {
    tab.resize(width, height)
    wait(1s)
    (summary, marks) = (tab.bounding_box(css(".summary")), tab.bounding_boxes(css(".miss path")))
    expect marks.size == 4
    is_shown = marks.all(mark => {
      0.0 < mark.x + mark.width / 2.0 < F64(width) and 0.0 < mark.y + mark.height / 2.0 < summary.y
    })

    if not is_shown { hidden_in.push((width, height)) }
  }

  expect (hidden_in.size, hidden_in) == (0, [])
}

test "in any window, a long list of bearings opens by key, and leaves the track and buttons in view" {
  set_time_limit(240s)

  tab = set_out(valley: 898, frame_rate: 1)
  tab.key_down("up")
  for _ in 0..5 {
    for key in ["1", "2", "3", "4"] { tab.press(key) }
    wait(3s)
  }

  give_up(tab)
  tab.set_frame_rate(1)
  tab.resize(800, 600)
  for _ in 0..4 { tab.press("tab") }
  tab.press("enter")
  wait(1s)
  expect tab.count(css("li")) == 20 and tab.texts(css(".sighting")).last() == "20"
  tab.press("tab")
  expect tab.is_focused(css("ol"))

  var spoiled_in = List<(Int, Int)>()
  for (width, height) in [(800, 600)] + window_sizes() {
    tab.resize(width, height)
    wait(1s)
    (summary, start) = (tab.bounding_box(css(".summary")), tab.bounding_box(css(".start circle")))
    is_shown = 0.0 < start.y + start.height / 2.0 < summary.y
      and summary.y > 0.2 * F64(height)
      and not tab.overflows_horizontally(css(".summary"))
    if not is_shown { spoiled_in.push((width, height)) }
  }

  expect spoiled_in == []
}
