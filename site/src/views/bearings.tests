// The numbered tests are the ticket's cases. In the first valley she starts facing 251.5 degrees.
import test_tabs { BrowserTab, css, wait }
import ../reading { give_up, points_of, position_of, set_out_seeing_sounds, turn_to, walk }
import ../world/sketch { from_map }
import ../world/valley { Valley }
import ../world/vector { Vector, toward }

with test_tabs

// Which way a landmark's line runs on the ground, in degrees.
fn heading_of_line(tab: BrowserTab, landmark: Str) -> F64 {
  points = points_of(tab, ".bearing-{landmark}")
  expect points[0].distance_to(position_of(tab, ".place-{landmark}")) < 0.1
  from_map(points[0]).bearing_to(from_map(points[points.size - 1])).to_degrees().floor_mod(360.0)
}

fn words(tab: BrowserTab) -> List<Text> { tab.texts(css(".report[role=status] span")) }

fn start() -> Vector { Valley(1).start.position }
fn marked_place(tab: BrowserTab) -> Vector { from_map(position_of(tab, ".pencil")) }

fn take_facing(tab: BrowserTab, degrees: F64, key: Str) {
  turn_to(tab, degrees)
  tab.press(key)
}

test "case 1: one bearing draws a line, and makes no mark" {
  set_time_limit(120s)

  tab = set_out_seeing_sounds()
  tab.press("1")
  expect heading_of_line(tab, "church").is_near(71.5, 0.1)
  expect tab.count(css(".bearing")) == 1 and tab.count(css(".pencil")) == 0
  expect words(tab) == ["Church, facing west. No fix: there's no other fresh line."]
}

test "case 2: two exact bearings mark the map where she is" {
  set_time_limit(120s)

  tab = set_out_seeing_sounds()
  take_facing(tab, 246.7, "1")
  take_facing(tab, 303.3, "2")
  expect marked_place(tab).distance_to(start()) < 1.0
  expect words(tab) == ["Chapel, facing northwest. From this fix, the inn is 350 m to the west."]
  give_up(tab)
  expect tab.texts(css(".miss")) == ["0 m off"]
}

test "a fix moves a mark that she has just made, and she can move the fix" {
  set_time_limit(120s)

  tab = set_out_seeing_sounds()
  tab.press("l")
  take_facing(tab, 246.7, "1")
  take_facing(tab, 303.3, "2")
  fix = position_of(tab, ".pencil")
  tab.press("l")
  expect position_of(tab, ".pencil").distance_to(fix + Vector { x: 10.0 }) < 1e-9
}

test "case 3: the church and the mill are too nearly in line, and the school crosses the church" {
  set_time_limit(120s)

  // With the mill's line 2 degrees out, a fix that used it would be 10 meters from her.
  tab = set_out_seeing_sounds()
  take_facing(tab, 246.7, "1")
  take_facing(tab, each(229.6, 227.6), "4")
  expect tab.count(css(".bearing")) == 2 and tab.count(css(".pencil")) == 0
  expect words(tab) == ["Mill, facing southwest. No fix: too nearly in line with another."]
  take_facing(tab, 185.5, "3")
  expect marked_place(tab).distance_to(start()) < 1.0
}

test "case 4: the page takes her word for the wrong landmark, and she can change her mind" {
  set_time_limit(120s)

  tab = set_out_seeing_sounds()
  take_facing(tab, 303.3, "3")
  expect words(tab) == ["School, facing northwest. No fix: there's no other fresh line."]
  expect heading_of_line(tab, "school").is_near(123.3, 0.2)
  take_facing(tab, 185.5, "3")
  expect tab.count(css(".bearing")) == 1 and heading_of_line(tab, "school").is_near(5.5, 0.2)
}

test "case 5: a bearing that's taken backward crosses nothing" {
  set_time_limit(120s)

  tab = set_out_seeing_sounds()
  take_facing(tab, 66.7, "1")
  take_facing(tab, 303.3, "2")
  expect tab.count(css(".bearing")) == 2 and tab.count(css(".pencil")) == 0
  expect words(tab) == ["Chapel, facing northwest. No fix: there's no crossing in the valley."]
}

test "case 6: a line gives a fix after 29 meters, and is faint and gives none after 31" {
  set_time_limit(120s)

  (meters, is_fresh) = each((29.0, true), (31.0, false))
  tab = set_out_seeing_sounds()
  take_facing(tab, 246.7, "1")
  walk(tab, meters)
  expect tab.count(css(".bearing-church.stale")) == if is_fresh { 0 } else { 1 }

  // The wind turns her a little on the way.
  here = start() + toward(247.8.to_radians()) * meters
  take_facing(tab, here.bearing_to(Valley(1).village.chapel).to_degrees(), "2")
  if is_fresh {
    expect marked_place(tab).distance_to(here) < 2.0
    give_up(tab)
    expect tab.texts(css(".miss")) == ["1 m off"]
  } else {
    expect tab.count(css(".pencil")) == 0
    expect words(tab) == ["Chapel, facing northwest. No fix: there's no other fresh line."]
  }
}

test "case 7: the line and the words are the same wherever she really is" {
  set_time_limit(120s)

  tab = set_out_seeing_sounds()
  tab.press("1")
  (line, said) = (points_of(tab, ".bearing-church"), words(tab))
  give_up(tab)
  tab.click("Try again")
  turn_to(tab, 180.0)
  walk(tab, 40.0)
  take_facing(tab, 251.5, "1")
  expect said.size == 1 and words(tab) == said

  // A drag turns her by quarters of a degree.
  again = points_of(tab, ".bearing-church")
  expect again.size == line.size
  for i, point in line { expect again[i].distance_to(point) < 0.7 }
}

test "case 8: a held key takes one bearing, the pause and the end none, and a new walk has none" {
  set_time_limit(120s)

  tab = set_out_seeing_sounds()
  tab.key_down("1")
  tab.key_down("right")
  for _ in 0..4 {
    wait(500ms)
    tab.key_repeat("1")
  }

  tab.key_up("right")
  tab.key_up("1")
  tab.press("escape")
  tab.press("2")
  expect tab.count(css(".bearing")) == 1 and heading_of_line(tab, "church").is_near(71.5, 0.1)
  tab.click("Give up and see where I am")
  tab.press("3")
  wait(2s)
  tab.click("Try again")
  expect tab.count(css(".bearing")) == 0 and words(tab) == []
}

test "a wrong fix and its words are the same wherever she really is" {
  set_time_limit(120s)

  // These are the start's exact bearings, but she's 60 meters to the south of it.
  tab = set_out_seeing_sounds()
  turn_to(tab, 180.0)
  walk(tab, 60.0)
  take_facing(tab, 246.7, "1")
  take_facing(tab, 303.3, "2")
  expect marked_place(tab).distance_to(start()) < 1.0
  expect words(tab) == ["Chapel, facing northwest. From this fix, the inn is 350 m to the west."]
}
