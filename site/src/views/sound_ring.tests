import test_tabs { css, open_tab, wait }
import ../reading { set_out_seeing_sounds }

with test_tabs

test "the sounds are drawn only on request, and the choice is remembered" {
  set_time_limit(120s)

  tab = open_tab("/?valley=1")
  tab.click("Set out")
  expect tab.count(css(".ring")) == 0
  tab.click("See the sounds")
  tab.reload()
  tab.click("Set out")
  expect tab.count(css(".ring")) == 1
}

test "each sound is named with its direction, and a bell's strokes are counted" {
  set_time_limit(120s)

  // She's at (161, 87) facing west-southwest. The church is at (16, 25), the chapel at (109, 122)
  // and the school at (146, -70).
  tab = set_out_seeing_sounds()
  expect tab.name_of(css(".sound-church_bell")) == "Church, ahead"
  expect tab.name_of(css(".sound-chapel_bell")) == "Chapel, ahead on the right"
  expect tab.name_of(css(".sound-school_bell")) == "School, ahead on the left"
  expect tab.name_of(css(".windward")) == "Wind, behind"
  expect tab.count(css(".sound-fiddle")) == 0

  wait(5500ms)
  expect tab.count(css(".sound-chapel_bell .struck")) == 1
  expect tab.count(css(".sound-school_bell .struck")) == 0
  wait(4700ms)
  expect tab.count(css(".sound-church_bell .struck")) == 3
  expect tab.count(css(".sound-chapel_bell .struck")) == 2
  expect tab.count(css(".sound-school_bell .struck")) == 5
}
