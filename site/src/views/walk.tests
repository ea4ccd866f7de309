import test_tabs { BoundingBox, becomes_true, css }
import ../testing/opening { set_out }
import ../testing/steering { hold, take_exact_fix, turn_to }
import ../testing/windows { are_apart, are_inside, middle_of, windows_that_fail }
import ../world/vector { at }

with test_tabs

test "she's told when she crosses a road" {
  set_time_limit(120s)

  tab = set_out(frame_rate: 1)
  tab.key_down("up")
  expect becomes_true(60s, () => tab.is_visible("Packed snow. This is a road."))
  expect becomes_true(10s, () => tab.is_visible("Deep snow."))
}

test "she's told when she comes to the chapel's wall, or to the mountains" {
  set_time_limit(120s)

  (degrees, time, words) = each(
    (306.0, 20s, "The chapel looms out of the snow."),
    (0.0, 40s, "The ground climbs too steeply here. Turn back."),
  )
  tab = set_out(frame_rate: 1, sees_sounds: true)
  turn_to(tab, degrees)
  hold(tab, "up", time)
  expect tab.texts(css(".feeling")) == [words]
}

fn covers_circle(box: BoundingBox, circle: BoundingBox) -> Bool {
  middle = middle_of(circle)
  nearest = at(middle.x.clamp(box.x, box.x + box.width), middle.y.clamp(box.y, box.y + box.height))
  nearest.distance_to(middle) < circle.width / 2.0
}

test "in any window, the buttons and the words are in view, and cover neither the map nor the ring" {
  set_time_limit(240s)

  // A touch screen has larger buttons in the header.
  tab = set_out(frame_rate: 1, has_touch_screen: each(false, true), sees_sounds: true)
  for stage in ["first prompt", "fix", "no ring"] {
    if stage == "fix" {
      tab.resize(1280, 800)
      take_exact_fix(tab)
    }

    if stage == "no ring" { tab.click("See the sounds") }
    spoiled_in = windows_that_fail(tab, window => {
      boxes = tab.bounding_boxes(css("figure, footer button, .words, header button"))
      ring = if stage == "no ring" { none } else { tab.bounding_box(css(".horizon")) }
      expect boxes.size == 10
      are_inside(boxes, window)
        and are_apart(boxes)
        and boxes.all(box => min(box.width, box.height) >= 30.0)
        and (ring.map(it => it.width >= 60.0 and not boxes.any(box => covers_circle(box, it)))
          else true)
    })

    expect (stage, spoiled_in) == (stage, [])
  }
}
