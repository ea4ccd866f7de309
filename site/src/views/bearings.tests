// The numbered tests are the ticket's cases. In the first valley she starts facing 251.5 degrees.
import test_tabs { BrowserTab, css, wait }
import ../reading { give_up, points_of, position_of, set_out_seeing_sounds, turn_to, walk }
import ../world/sketch { from_map }
import ../world/vector { Vector }

with test_tabs

// Which way a landmark's line runs on the ground, in degrees.
fn heading_of_line(tab: BrowserTab, landmark: Str) -> F64 {
  points = points_of(tab, ".bearing-{landmark}")
  expect points[0].distance_to(position_of(tab, ".place-{landmark}")) < 0.1
  from_map(points[0]).bearing_to(from_map(points[points.size - 1])).to_degrees().floor_mod(360.0)
}

test "case 1: one bearing draws a line, and makes no mark" {
  set_time_limit(120s)

  tab = set_out_seeing_sounds()
  tab.press("1")
  expect heading_of_line(tab, "church").is_near(71.5, 0.1)
  expect tab.count(css(".bearing")) == 1 and tab.count(css(".pencil")) == 0
}

test "case 4: the page takes her word for the wrong landmark, and she can change her mind" {
  set_time_limit(120s)

  tab = set_out_seeing_sounds()
  turn_to(tab, 303.3)
  tab.press("3")
  expect heading_of_line(tab, "school").is_near(123.3, 0.2)
  turn_to(tab, 185.5)
  tab.press("3")
  expect tab.count(css(".bearing")) == 1 and heading_of_line(tab, "school").is_near(5.5, 0.2)
}

test "case 6: a line is fresh after 29 meters, and faint after 31" {
  set_time_limit(120s)

  (meters, is_fresh) = each((29.0, true), (31.0, false))
  tab = set_out_seeing_sounds()
  turn_to(tab, 246.7)
  tab.press("1")
  walk(tab, meters)
  expect tab.count(css(".bearing-church.stale")) == if is_fresh { 0 } else { 1 }
}

test "case 7: the line is the same wherever she really is" {
  set_time_limit(120s)

  tab = set_out_seeing_sounds()
  tab.press("1")
  line = points_of(tab, ".bearing-church")
  give_up(tab)
  tab.click("Try again")
  turn_to(tab, 180.0)
  walk(tab, 40.0)
  turn_to(tab, 251.5)
  tab.press("1")

  // A drag turns her by quarters of a degree.
  again = points_of(tab, ".bearing-church")
  expect again.size == line.size
  for i, point in line { expect again[i].distance_to(point) < 0.7 }
}

test "case 8: a held key takes one bearing, the pause and the end none, and a new walk has none" {
  set_time_limit(120s)

  tab = set_out_seeing_sounds()
  tab.key_down("1")
  tab.key_down("right")
  for _ in 0..4 {
    wait(500ms)
    tab.key_repeat("1")
  }

  tab.key_up("right")
  tab.key_up("1")
  tab.press("escape")
  tab.press("2")
  expect tab.count(css(".bearing")) == 1 and heading_of_line(tab, "church").is_near(71.5, 0.1)
  tab.click("Give up and see where I am")
  tab.press("3")
  wait(2s)
  tab.click("Try again")
  expect tab.count(css(".bearing")) == 0
}
