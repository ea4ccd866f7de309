import test_tabs { BrowserTab, css, wait }
import ../testing/opening { open_title, set_out }
import ../testing/reading { points_of, position_of }
import ../testing/steering { click_map, give_up, hold, take_bearing, take_exact_fix, turn_to, walk }
import ../testing/windows { are_inside, windows_that_fail }
import ../world/valley { Valley }

with test_tabs

test "the map names each place and its sound, roughly where it is, with north up" {
  tab = set_out()
  expect tab.texts(css(".place"))
    == ["Church 3 strokes", "Chapel 2 strokes", "School 5 strokes", "Mill creaks", "Inn a fiddle"]

  village = Valley(1).village
  for place in Place.all {
    site = village.site(place)
    expect position_of(tab, ".place-{place.name}").distance_to(at(site.x, -site.y)) < 14.0
  }

  for i, road in village.roads {
    drawn = points_of(tab, ".verge:nth-of-type({i + 1})")
    expect drawn.size == road.points.size
    expect drawn.all(point => road.distance_to(at(point.x, -point.y)) < 14.0)
  }
}

test "the map's arrow points down the wind, and its caption names where that comes from" {
  tab = set_out()
  expect Valley(1).wind.bearing.to_degrees() == 270.0
  expect tab.attribute(css(".wind"), "transform") == "rotate(270)"
  expect tab.has_text(css("figcaption"), "you're facing east.")
}

test "a pencil mark can be moved until she walks on, and is judged at the end" {
  set_time_limit(120s)

  tab = set_out(frame_rate: 2)
  for mark in [at(-200.0, 100.0), position_of(tab, ".place-church")] {
    click_map(tab, mark)
    expect position_of(tab, ".pencil").distance_to(mark) < 1.0
  }

  tab.key_down("up")
  wait(5s)
  tab.click(css(".sheet"))
  expect tab.count(css(".pencil")) == 2
  give_up(tab)
  wait(7s)

  // She was at (160.9, 87.3), and the church is at (15.8, 24.9).
  expect tab.texts(css(".miss"))[0] == "158 m off"
  tie = points_of(tab, ".line + .tie polyline")
  expect tie[0].distance_to(position_of(tab, ".name-church")) < 2.0
  expect tie[1] == position_of(tab, ".start")

  tab.click("Try again")
  expect tab.count(css(".pencil")) == 0
}

type Marking = tap | key | fix

// Marks the map. A tap or a fix goes to one place the first time, and to another the second.
fn mark_by(tab: BrowserTab, marking: Marking, is_first: Bool) {
  match marking {
    :tap => click_map(tab, at(if is_first { -100.0 } else { 100.0 }, 0.0))
    :key => tab.press("l")
    :fix if is_first => take_exact_fix(tab)
    :fix => {
      take_bearing(tab, 246.7, "1")
      take_bearing(tab, 320.0, "2")
    }
  }
}

test "a tap, a key or a fix replaces the last mark by how far she has walked, not where she is" {
  set_time_limit(120s)

  marking = each(Marking.all)
  (east, back, marks) = each((20.0, 20.0, 2), (40.0, 0.0, 2), (4.0, 0.0, 1))
  tab = set_out(frame_rate: 4, sees_sounds: true)
  mark_by(tab, marking, true)
  first = position_of(tab, ".pencil")
  for (degrees, meters) in [(90.0, east), (270.0, back)] {
    turn_to(tab, degrees)
    walk(tab, meters)
  }

  mark_by(tab, marking, false)
  expect tab.count(css(".pencil")) == marks
  expect position_of(tab, ".pencil:last-of-type").distance_to(first) > 9.0
}

test "in half of a laptop's screen, the map is large enough to read" {
  tab = set_out(window: (683, 650))
  expect tab.bounding_box(css(".sheet")).width >= 280.0
}

test "in any window, the map is a fair size, all in view, and clear of the buttons" {
  set_time_limit(120s)

  tab = set_out(frame_rate: 1, sees_sounds: true)
  spoiled_in = windows_that_fail(tab, window => {
    (map, pads) = (tab.bounding_box(css("figure")), tab.bounding_box(css(".pads")))
    is_fair = map.width >= min(290.0, 0.4 * window.width)
    is_fair and are_inside([map, pads], window) and not map.overlaps(pads)
  })

  expect spoiled_in == []
}

test "the map can be marked with the keyboard" {
  tab = set_out()
  tab.press("l")
  expect tab.count(css(".pencil")) == 1
}

// Tabs to a control, and presses it.
fn choose(tab: BrowserTab, control: Str, key: Str) {
  for _ in 0..12 {
    if tab.is_focused(control) { break }
    tab.press("tab")
  }

  expect tab.is_focused(control)
  tab.press(key)
}

// Keeps a key down until it has been heard so many times in all.
fn repeat_key(tab: BrowserTab, key: Str, times: Int) {
  tab.key_down(key)
  for _ in 1..times { tab.key_repeat(key) }
  tab.key_up(key)
}

test "all that the pointer can do, from the title to the next valley, the keyboard can too" {
  set_time_limit(240s)

  tab = open_title(frame_rate: 1)
  choose(tab, "Hear the mill", "enter")
  expect tab.texts(css("[aria-pressed=true] small")) == ["creaks"]
  choose(tab, "Set out", "enter")
  choose(tab, "See the sounds", "space")
  expect tab.count(css(".ring")) == 1

  // A mark starts in the middle, goes 10 meters at a press, and stops at the edges of the sheet.
  for (key, times, mark) in [
    ("j", 36, at(-350.0, 0.0)),
    ("i", 27, at(-350.0, -260.0)),
    ("k", 18, at(-350.0, -80.0)),
    ("l", 51, at(160.0, -80.0)),
  ] {
    repeat_key(tab, key, times)
    expect position_of(tab, ".pencil") == mark
  }

  // Once she has turned and walked on, the keys make a new mark, beginning from the last.
  for key in ["right", "up"] { hold(tab, key, 3s) }
  repeat_key(tab, "k", 35)
  repeat_key(tab, "l", 20)
  expect tab.count(css(".pencil")) == 2
  expect position_of(tab, ".pencil:last-of-type") == at(350.0, 260.0)

  choose(tab, "Pause", "enter")
  choose(tab, "Give up and see where I am", "enter")
  wait(8s)

  // She started at (160.9, 87.3), which the map's own errors put at (164.6, -79.1).
  expect tab.texts(css(".miss"))[0] == "5 m off"
  choose(tab, "Next valley", "enter")
  expect tab.is_visible("Valley 2")
}
