import test_tabs { BrowserTab, css, wait }
import ../testing/opening { set_out }
import ../testing/reading { points_of, position_of }
import ../testing/steering { click_map, give_up, take_bearing, take_exact_fix, turn_to, walk }
import ../testing/windows { are_inside, windows_that_fail }
import ../world/valley { Valley }

with test_tabs

test "the map names each place and its sound, roughly where it is, with north up" {
  tab = set_out()
  expect tab.texts(css(".place"))
    == ["Church 3 strokes", "Chapel 2 strokes", "School 5 strokes", "Mill creaks", "Inn a fiddle"]

  village = Valley(1).village
  for place in Place.all {
    site = village.site(place)
    expect position_of(tab, ".place-{place.name}").distance_to(at(site.x, -site.y)) < 14.0
  }

  for i, road in village.roads {
    drawn = points_of(tab, ".verge:nth-of-type({i + 1})")
    expect drawn.size == road.points.size
    expect drawn.all(point => road.distance_to(at(point.x, -point.y)) < 14.0)
  }
}

test "the map's arrow points down the wind, and its caption names where that comes from" {
  tab = set_out()
  expect Valley(1).wind.bearing.to_degrees() == 270.0
  expect tab.attribute(css(".wind"), "transform") == "rotate(270)"
  expect tab.has_text(css("figcaption"), "you're facing east.")
}

test "a pencil mark can be moved until she walks on, and is judged at the end" {
  set_time_limit(120s)

  tab = set_out(frame_rate: 2)
  for mark in [at(-200.0, 100.0), position_of(tab, ".place-church")] {
    click_map(tab, mark)
    expect position_of(tab, ".mark").distance_to(mark) < 1.0
  }

  tab.key_down("up")
  wait(5s)
  tab.click(css(".sheet"))
  expect tab.count(css(".mark")) == 2
  give_up(tab)
  wait(7s)

  // She was at (160.9, 87.3), and the church is at (15.8, 24.9).
  expect tab.texts(css(".scored-mark"))[0] == "158 m off"
  tie = points_of(tab, ".line + .tie polyline")
  expect tie[0].distance_to(position_of(tab, ".name-church")) < 2.0
  expect tie[1] == position_of(tab, ".start")

  tab.click("Try again")
  expect tab.count(css(".mark")) == 0
}

type Marking = tap | key | fix

// Marks the map. A tap or a fix goes to one place the first time, and to another the second.
fn mark_by(tab: BrowserTab, marking: Marking, is_first: Bool) {
  match marking {
    :tap => click_map(tab, at(if is_first { -100.0 } else { 100.0 }, 0.0))
    :key => tab.press("l")
    :fix if is_first => take_exact_fix(tab)
    :fix => {
      take_bearing(tab, 246.7, "1")
      take_bearing(tab, 320.0, "2")
    }
  }
}

test "a tap, a key or a fix replaces the last mark by how far she has walked, not where she is" {
  set_time_limit(120s)

  marking = each(Marking.all)
  (east, back, marks) = each((20.0, 20.0, 2), (40.0, 0.0, 2), (4.0, 0.0, 1))
  tab = set_out(frame_rate: 4, sees_sounds: true)
  mark_by(tab, marking, true)
  first = position_of(tab, ".mark")
  for (degrees, meters) in [(90.0, east), (270.0, back)] {
    turn_to(tab, degrees)
    walk(tab, meters)
  }

  mark_by(tab, marking, false)
  expect tab.count(css(".mark")) == marks
  expect position_of(tab, ".mark:last-of-type").distance_to(first) > 9.0
}

test "in half of a laptop's screen, the map is large enough to read" {
  tab = set_out(window: (683, 650))
  expect tab.bounding_box(css(".sheet")).width >= 280.0
}

test "in any window, the map is a fair size, all in view, and clear of the buttons" {
  set_time_limit(120s)

  tab = set_out(frame_rate: 1, sees_sounds: true)
  spoiled_in = windows_that_fail(tab, window => {
    (map, pads) = (tab.bounding_box(css("figure")), tab.bounding_box(css(".pads")))
    is_fair = map.width >= min(290.0, 0.4 * window.width)
    is_fair and are_inside([map, pads], window) and not map.overlaps(pads)
  })

  expect spoiled_in == []
}

test "the map can be marked with the keyboard" {
  tab = set_out()
  tab.press("l")
  expect tab.count(css(".mark")) == 1
}
