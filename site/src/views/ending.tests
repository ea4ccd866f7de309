import test_tabs { BoundingBox, BrowserTab, TestColor, css, wait }
import ../picture/shots { overlook, pixel_of }
import ../testing/opening { set_out }
import ../testing/reading { figures, meters_of, points_of, position_of, sound_angle }
import ../testing/steering { give_up, give_up_and_look, hold, turn_by }
import ../testing/windows { above_summary, middle_of, resize, windows_that_fail }
import ../world/valley { Valley }
import ../world/vector { Vector, at, toward }
import ../world/village { Village, half_height, half_width }

with test_tabs

// By the map, the inn is 24 degrees to the right of the church. Near it, she follows the fiddle.
fn walk_to_the_inn(tab: BrowserTab) {
  tab.set_frame_rate(1)
  turn_by(tab, sound_angle(tab, "church_bell") + 24.0)

  // She first backs up 14 meters, so that her track isn't the shortest one.
  hold(tab, "down", 10s)
  tab.key_down("up")
  for _ in 0..60 {
    wait(3s)
    if tab.is_visible("You reach the inn") { break }
    if tab.count(css(".sound-fiddle")) == 1 { turn_by(tab, sound_angle(tab, "fiddle")) }
  }

  tab.key_up("up")
}

// How many meters of the straight line to the inn are road.
fn road_on_the_way(valley: Valley) -> F64 {
  (start, inn) = (valley.start.position, valley.village.inn)
  line = List.filled_by(353, meter => start.part_way(inn, F64(meter) / 353.0))
  F64(line.count(point => valley.village.ground_at(point) == :road))
}

test "steering by the sounds gets her to the inn, and the snow clears to show her track" {
  set_time_limit(120s)
  tab = set_out(sees_sounds: true)
  walk_to_the_inn(tab)
  expect tab.is_visible("You reach the inn")
  on_arrival = figures(tab)

  // The inn's middle is 353 meters from the start, and she stops 15 short of that.
  expect meters_of(tab, "As the crow flies").is_near(338.0, 2.0)
  expect meters_of(tab, "Walked").is_near(338.0 + 2.0 * 14.0, 4.0)
  expect meters_of(tab, "By road").is_near(road_on_the_way(Valley(1)), 3.0)

  wait(8s)
  track = points_of(tab, ".track.line")
  expect track.first() == position_of(tab, ".start")

  // A meter is about 1.4 pixels there, and she backed away to the east.
  expect ((track.map(point => point.x).max() else 0.0) - track[0].x).is_near(19.0, 4.0)
  expect track[track.size - 1].distance_to(position_of(tab, ".name-inn")) < 25.0
  sky = tab.color_at(css("canvas"), 2.0, 2.0)
  expect sky.b > sky.r + 30
  expect figures(tab) == on_arrival
}

test "giving up shows how far she got, and trying again starts afresh" {
  set_time_limit(120s)
  tab = set_out(sees_sounds: true)
  hold(tab, "up", 10s)
  give_up(tab)
  wait(7s)

  // That's ten seconds at 2.8 m/s, west-southwest, which is left and a little down the picture.
  expect figures(tab) == ["Time 0:10", "Walked 28 m", "By road 0 m", "From the inn 327 m"]
  moved = position_of(tab, ".finish") - position_of(tab, ".start")
  expect -42.0 < moved.x < -34.0 and 4.0 < moved.y < 9.0

  tab.click("Try again")
  expect tab.is_visible("Valley 1")
  give_up(tab)
  expect figures(tab) == ["Time 0:00", "Walked 0 m", "By road 0 m", "From the inn 353 m"]
  expect tab.is_disabled("Next valley")
  wait(2s)
  tab.click("Next valley")
  expect tab.is_visible("Valley 2")

  // She starts from the new valley's own start, and the keys still work.
  tab.press("escape")
  tab.click("Give up and see where I am")
  second = Valley(2)
  from_the_inn = second.start.position.distance_to(second.village.inn)
  expect meters_of(tab, "From the inn") == from_the_inn.round()
}

// The colors down the middle of the picture.
fn strip_of_picture(tab: BrowserTab) -> List<TestColor> {
  List.filled_by(20, i => tab.color_at(css("canvas"), 640.0, 10.0 + 40.0 * F64(i)))
}

test "with reduced motion the valley is seen from above at once, and the track still comes later" {
  set_time_limit(120s)

  is_reduced = each(true, false)
  tab = set_out(frame_rate: 2)
  tab.set_reduced_motion(is_reduced)
  give_up(tab)
  wait(1s)
  (sky, early) = (tab.color_at(css("canvas"), 2.0, 2.0), strip_of_picture(tab))
  expect (sky.b > sky.r + 30) == is_reduced and tab.count(css(".track")) == 0
  wait(6s)
  expect tab.count(css(".track.line")) == 1
  expect (strip_of_picture(tab) == early) == is_reduced
}

test "in a small window, the summary doesn't hide a start in the far south" {
  set_time_limit(120s)

  tab = set_out(valley: 898, frame_rate: 1, window: (800, 600))
  give_up_and_look(tab, frame_rate: 1)
  expect not tab.bounding_box(css(".start circle")).overlaps(tab.bounding_box(css(".summary")))
}

// Where the ending draws these places. It's the same picture in any window, only moved and scaled,
// so two of its names give the rest.
fn drawn_at(tab: BrowserTab, village: Village, places: [Vector]) -> List<Vector> {
  camera = overlook(at(1280.0, 800.0), 0.0, [])
  (inn, chapel) = (position_of(tab, ".name-inn"), position_of(tab, ".name-chapel"))
  origin = pixel_of(camera, village.inn)
  scale = inn.distance_to(chapel) / origin.distance_to(pixel_of(camera, village.chapel))
  places.map(place => inn + (pixel_of(camera, place) - origin) * scale)
}

test "in any window, the whole floor of the valley shows above the summary" {
  set_time_limit(120s)

  // She makes no mark, since one at the floor's edge would make room for itself.
  valley = Valley(1)
  ways = List.filled_by(36, i => toward(F64(10 * i).to_radians()))
  edge = ways.map(way => at(way.x * half_width, way.y * half_height))
  tab = set_out(frame_rate: 1)
  give_up_and_look(tab, frame_rate: 1)
  spoiled_in = windows_that_fail(tab, settle: 1s, window => {
    start = drawn_at(tab, valley.village, [valley.start.position])[0]
    expect start.distance_to(position_of(tab, ".start")) < 0.5
    room = above_summary(tab, window)
    drawn_at(tab, valley.village, edge)
      .all(it => 0.0 < it.x < room.width and 0.0 < it.y < room.height)
  })

  expect spoiled_in == []
}

// Whether the summary fits across, and leaves her start and the window's top fifth in view.
fn leaves_room(tab: BrowserTab, window: BoundingBox) -> Bool {
  room = above_summary(tab, window)
  0.0 < middle_of(tab.bounding_box(css(".start circle"))).y < room.height
    and room.height > 0.2 * window.height
    and not tab.overflows_horizontally(css(".summary"))
}

test "in any window, a long list of bearings opens by key, and leaves the track and buttons in view" {
  set_time_limit(240s)

  tab = set_out(valley: 898, frame_rate: 1)
  tab.key_down("up")
  for _ in 0..5 {
    for key in ["1", "2", "3", "4"] { tab.press(key) }
    wait(3s)
  }

  give_up_and_look(tab, frame_rate: 1)
  tab.resize(800, 600)
  for _ in 0..4 { tab.press("tab") }
  tab.press("enter")
  wait(1s)
  expect tab.count(css("li")) == 20 and tab.texts(css(".scored-bearing")).last() == "20"
  tab.press("tab")
  expect tab.is_focused(css("ol"))

  expect leaves_room(tab, resize(tab, 800, 600, settle: 1s))
  expect windows_that_fail(tab, settle: 1s, window => leaves_room(tab, window)) == []
}
