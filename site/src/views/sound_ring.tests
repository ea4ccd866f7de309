import test_tabs { BrowserTab, css, wait }
import ../testing/opening { set_out }
import ../testing/reading { sound_angle }
import ../testing/steering { turn_to, walk }
import ../testing/windows { are_apart }

with test_tabs

test "the sounds are drawn only on request, and the choice is remembered" {
  set_time_limit(120s)

  tab = set_out()
  expect tab.count(css(".ring")) == 0
  tab.click("See the sounds")
  tab.reload()
  tab.click("Set out")
  expect tab.count(css(".ring")) == 1
}

test "each sound is named with its direction, and a bell's strokes are counted" {
  set_time_limit(120s)

  // She's at (161, 87) facing west-southwest. The church is at (16, 25), the chapel at (109, 122)
  // and the school at (146, -70).
  tab = set_out(sees_sounds: true)
  expect tab.name_of(css(".sound-church_bell")) == "Church, ahead"
  expect tab.name_of(css(".sound-chapel_bell")) == "Chapel, ahead on the right"
  expect tab.name_of(css(".sound-school_bell")) == "School, ahead on the left"
  expect tab.name_of(css(".windward")) == "Wind, behind"
  expect tab.count(css(".sound-fiddle")) == 0

  wait(5500ms)
  expect tab.count(css(".sound-chapel_bell .struck")) == 1
  expect tab.count(css(".sound-school_bell .struck")) == 0
  wait(4700ms)
  expect tab.count(css(".sound-church_bell .struck")) == 3
  expect tab.count(css(".sound-chapel_bell .struck")) == 2
  expect tab.count(css(".sound-school_bell .struck")) == 5
}

fn are_emblems_apart(tab: BrowserTab) -> Bool {
  are_apart(tab.bounding_boxes(css(".sound .emblem, .sound .stroke, .head")))
}

test "two bells on one bearing are both legible and in their direction, whichever way she faces" {
  set_time_limit(120s)

  // Up here to the north of the start, the chapel is almost in front of the church.
  tab = set_out(sees_sounds: true)
  turn_to(tab, 5.0)
  walk(tab, 75.0)
  for degrees in 0..360 by 30 {
    turn_to(tab, F64(degrees))
    expect are_emblems_apart(tab)
    for (voice, bearing) in [("church_bell", 226.0), ("chapel_bell", 230.5)] {
      expect (F64(degrees) + sound_angle(tab, voice)).floor_mod(360.0).is_near(bearing, 1.0)
    }
  }
}

test "passing sleighs never run into the other emblems" {
  set_time_limit(120s)

  tab = set_out(frame_rate: 2, sees_sounds: true)
  tab.key_down("up")
  var sleighs_seen = 0
  for _ in 0..80 {
    wait(500ms)
    expect are_emblems_apart(tab)
    sleighs_seen += tab.count(css(".sound-sleigh"))
  }

  expect sleighs_seen > 20
}
