// Taking bearings, and what the map and the ending make of them. In the first valley she starts
// facing 251.5 degrees.
import test_tabs { BrowserTab, css, wait }
import ../testing/opening { set_out }
import ../testing/reading { figures, meters_of, points_of, position_of, wind_angle }
import ../testing/steering { give_up_and_look, take_bearing, take_exact_fix, turn_to, walk }
import ../world/sketch { from_map }
import ../world/valley { Valley }
import ../world/vector { Vector, at, toward }
import ../world/village { landmarks }

with test_tabs

// Which way a landmark's line runs on the ground, in degrees.
fn heading_of_line(tab: BrowserTab, landmark: Str) -> F64 {
  points = points_of(tab, ".bearing-{landmark}")
  expect points[0].distance_to(position_of(tab, ".place-{landmark}")) < 0.1
  from_map(points[0]).bearing_to(from_map(points[points.size - 1])).to_degrees().floor_mod(360.0)
}

fn words(tab: BrowserTab) -> List<Text> { tab.texts(css(".report[role=status] span")) }

// Opens the ending's list, and reads it.
fn listed(tab: BrowserTab) -> List<Text> {
  expect tab.texts(css("li")) == []
  tab.click(css("summary"))
  tab.texts(css("li"))
}

fn start() -> Vector { Valley(1).start.position }
fn marked_place(tab: BrowserTab) -> Vector { from_map(position_of(tab, ".mark")) }

test "one bearing draws a line, and makes no mark" {
  set_time_limit(120s)

  tab = set_out(sees_sounds: true)
  tab.press("1")
  expect heading_of_line(tab, "church").is_near(71.5, 0.1)
  expect tab.count(css(".bearing")) == 1 and tab.count(css(".mark")) == 0
  expect words(tab) == ["Church, facing west. No fix: there's no other fresh line."]
  give_up_and_look(tab)
  expect listed(tab) == ["Church, 5° to the right."]
}

test "two exact bearings mark the map where she is" {
  set_time_limit(120s)

  tab = set_out(sees_sounds: true)
  take_exact_fix(tab)
  expect marked_place(tab).distance_to(start()) < 1.0
  expect words(tab) == ["Chapel, facing northwest. From this fix, the inn is 350 m to the west."]
  give_up_and_look(tab)
  expect tab.texts(css(".scored-mark")) == ["0 m off"]
  expect figures(tab).last() == "Median error 0°"

  // Exact bearings are drawn from where she stood to their landmarks.
  for number, landmark in ["church", "chapel"] {
    line = points_of(tab, ".scored-bearing:nth-of-type({number + 1}) polyline")
    expect line[0] == position_of(tab, ".start")
    expect line[1].distance_to(position_of(tab, ".name-{landmark}")) < 1.0
  }
}

test "a fix moves a mark that she has just made, and she can move the fix" {
  set_time_limit(120s)

  tab = set_out(sees_sounds: true)
  tab.press("l")
  take_exact_fix(tab)
  fix = position_of(tab, ".mark")
  tab.press("l")
  expect position_of(tab, ".mark").distance_to(fix + at(10.0, 0.0)) < 1e-9
}

test "the church and the mill are too nearly in line, and the school crosses the church" {
  set_time_limit(120s)

  // With the mill's line 2 degrees out, a fix that used it would be 10 meters from her.
  tab = set_out(sees_sounds: true)
  take_bearing(tab, 246.7, "1")
  take_bearing(tab, each(229.6, 227.6), "4")
  expect tab.count(css(".bearing")) == 2 and tab.count(css(".mark")) == 0
  expect words(tab) == ["Mill, facing southwest. No fix: too nearly in line with another."]
  take_bearing(tab, 185.5, "3")
  expect marked_place(tab).distance_to(start()) < 1.0
}

test "the page takes her word for the wrong landmark, and she can change her mind" {
  set_time_limit(120s)

  tab = set_out(sees_sounds: true)
  take_bearing(tab, 303.3, "3")
  expect words(tab) == ["School, facing northwest. No fix: there's no other fresh line."]
  expect heading_of_line(tab, "school").is_near(123.3, 0.2)
  give_up_and_look(tab)
  expect listed(tab) == ["School, 118° to the right. You were facing the chapel."]

  // It's drawn the way that she faced, and not toward the school.
  line = points_of(tab, ".scored-bearing polyline")
  expect line[0].bearing_to(line[1])
    .is_near(line[0].bearing_to(position_of(tab, ".name-chapel")), 0.01)

  tab.click("Try again")
  take_bearing(tab, 303.3, "3")
  take_bearing(tab, 185.5, "3")
  expect tab.count(css(".bearing")) == 1 and heading_of_line(tab, "school").is_near(5.5, 0.2)
  give_up_and_look(tab)
  expect listed(tab) == ["School, 0° off."] and tab.count(css(".scored-bearing")) == 1
}

test "a bearing that's taken backward crosses nothing" {
  set_time_limit(120s)

  tab = set_out(sees_sounds: true)
  take_bearing(tab, 66.7, "1")
  take_bearing(tab, 303.3, "2")
  expect tab.count(css(".bearing")) == 2 and tab.count(css(".mark")) == 0
  expect words(tab) == ["Chapel, facing northwest. No fix: there's no crossing in the valley."]
  give_up_and_look(tab)
  expect listed(tab) == ["Church, 180° off. It was behind you.", "Chapel, 0° off."]
  expect figures(tab).last() == "Median error 90°"
}

test "a line gives a fix after 29 meters, and is faint and gives none after 31" {
  set_time_limit(120s)

  (meters, is_fresh) = each((29.0, true), (31.0, false))
  tab = set_out(sees_sounds: true)
  take_bearing(tab, 246.7, "1")
  walk(tab, meters)
  expect tab.count(css(".bearing-church.stale")) == if is_fresh { 0 } else { 1 }

  // The wind turns her a little on the way.
  here = start() + toward(247.8.to_radians()) * meters
  take_bearing(tab, here.bearing_to(Valley(1).village.chapel).to_degrees(), "2")
  if is_fresh {
    expect marked_place(tab).distance_to(here) < 2.0
    give_up_and_look(tab)
    expect tab.texts(css(".scored-mark")) == ["1 m off"]
  } else {
    expect tab.count(css(".mark")) == 0
    expect words(tab) == ["Chapel, facing northwest. No fix: there's no other fresh line."]
  }
}

test "the line and the words are the same wherever she really is" {
  set_time_limit(120s)

  tab = set_out(sees_sounds: true)
  tab.press("1")
  (line, said) = (points_of(tab, ".bearing-church"), words(tab))
  give_up_and_look(tab)
  tab.click("Try again")
  turn_to(tab, 180.0)
  walk(tab, 40.0)
  take_bearing(tab, 251.5, "1")
  expect said.size == 1 and words(tab) == said

  // A drag turns her by quarters of a degree.
  again = points_of(tab, ".bearing-church")
  expect again.size == line.size
  for i, point in line { expect again[i].distance_to(point) < 0.7 }
}

test "a held key takes one bearing, the pause and the end none, and a new walk has none" {
  set_time_limit(120s)

  tab = set_out(sees_sounds: true)
  tab.key_down("1")
  tab.key_down("right")
  for _ in 0..4 {
    wait(500ms)
    tab.key_repeat("1")
  }

  tab.key_up("right")
  tab.key_up("1")
  tab.press("escape")
  tab.press("2")
  expect tab.count(css(".bearing")) == 1 and heading_of_line(tab, "church").is_near(71.5, 0.1)
  tab.click("Give up and see where I am")
  tab.press("3")
  wait(2s)
  expect listed(tab) == ["Church, 5° to the right."]
  tab.click("Try again")
  expect tab.count(css(".bearing")) == 0 and words(tab) == []
  give_up_and_look(tab)
  expect tab.texts(css("dt")) == ["Time", "Walked", "By road", "From the inn"]
  expect tab.count(css("details, .scored-bearing")) == 0
}

test "a wrong fix and its words are the same wherever she really is" {
  set_time_limit(120s)

  // These are the start's exact bearings, but she's 60 meters to the south of it.
  tab = set_out(sees_sounds: true)
  turn_to(tab, 180.0)
  walk(tab, 60.0)
  take_exact_fix(tab)
  expect marked_place(tab).distance_to(start()) < 1.0
  expect words(tab) == ["Chapel, facing northwest. From this fix, the inn is 350 m to the west."]

  // Only the ending knows better.
  give_up_and_look(tab)
  expect points_of(tab, ".scored-bearing:first-of-type polyline")[0] == position_of(tab, ".finish")
}

test "the first prompt and the hints explain bearings" {
  tab = set_out(sees_sounds: true)
  expect tab.has_text(css(".feeling"), "press its name, or 1 to 4, to take a bearing")
  tab.click("Pause")
  expect tab.has_text(css("dialog"), "To take a bearing")
  expect tab.has_text(css("dialog"), "A line goes stale after 30 m.")
}

test "each button takes its own landmark, by mouse, finger or key" {
  set_time_limit(120s)

  tab = set_out(sees_sounds: true)
  for i, place in landmarks {
    button = "Take a bearing on the {place.name}"
    match i {
      0 => tab.click(button)
      1 => tab.tap(button)
      2 => tab.press_in(button, "enter")
      else => tab.press_in(button, "space")
    }

    expect tab.count(css(".bearing")) == i + 1 and tab.count(css(".bearing-{place.name}")) == 1
    expect words(tab)[0].starts_with("{place.voice.title}, facing west.")
  }
}

test "a button that's held while she turns takes one bearing" {
  set_time_limit(120s)

  tab = set_out(sees_sounds: true)
  tab.hover("Take a bearing on the mill")
  tab.pointer_down()
  tab.focus("Take a bearing on the church")
  tab.key_down("enter")
  tab.key_down("right")
  wait(1s)
  tab.key_repeat("enter")
  tab.key_up("enter")
  tab.pointer_up()
  for landmark in ["mill", "church"] { expect heading_of_line(tab, landmark).is_near(71.5, 0.1) }
}

test "one finger takes a bearing while another walks, and she neither stops nor turns" {
  set_time_limit(120s)

  tab = set_out(window: (390, 800), sees_sounds: true)
  tab.finger_down("Walk", 20.0, 20.0)
  before = wind_angle(tab)
  tab.finger_down("Take a bearing on the church", 10.0, 10.0, finger: 2)
  tab.finger_up(finger: 2)
  expect tab.count(css(".bearing-church")) == 1 and wind_angle(tab) == before
  wait(5s)
  tab.finger_up()
  give_up_and_look(tab)
  expect meters_of(tab, "Walked") == 14.0
}
