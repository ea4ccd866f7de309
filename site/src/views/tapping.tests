// What fingers do on the map.
import test_tabs { BrowserTab, css, wait }
import ../testing/opening { set_out }
import ../testing/reading { position_of }
import ../testing/steering { give_up_and_look, take_exact_fix }
import ../testing/windows { middle_of }
import ../world/vector { Vector, at }

with test_tabs

// These places are in the window's pixels.
fn land(tab: BrowserTab, finger: Int, spot: Vector) {
  tab.finger_down(css("main"), spot.x, spot.y, finger: finger)
}

fn slide(tab: BrowserTab, finger: Int, spot: Vector) {
  tab.finger_move(css("main"), spot.x, spot.y, finger: finger)
}

fn with_a_fix_on_a_phone() -> BrowserTab {
  tab = set_out(sees_sounds: true)
  take_exact_fix(tab)
  tab.resize(390, 844)
  wait(1s)
  tab
}

test "a pinch or a slide on the map leaves her fix where it was" {
  set_time_limit(120s)

  tab = with_a_fix_on_a_phone()
  fix = position_of(tab, ".mark")
  land(tab, 1, at(160.0, 200.0))
  land(tab, 2, at(220.0, 200.0))
  slide(tab, 1, at(110.0, 200.0))
  slide(tab, 2, at(270.0, 200.0))
  tab.finger_up(finger: 1)
  tab.finger_up(finger: 2)
  expect position_of(tab, ".mark") == fix
  land(tab, 1, at(160.0, 200.0))
  slide(tab, 1, at(200.0, 200.0))
  tab.finger_up()
  expect position_of(tab, ".mark") == fix
  give_up_and_look(tab)
  expect tab.texts(css(".scored-mark")) == ["0 m off"]
}

// Whether her newest mark is at this place in the window.
fn is_marked_at(tab: BrowserTab, spot: Vector) -> Bool {
  middle_of(tab.bounding_box(css(".mark:last-of-type"))).distance_to(spot) < 1.5
}

// When a second finger is on the map, as the first lands and lifts.
table Company    | lands: Int | lifts: Int {
  throughout     | 0          | 2
  leaving_first  | 0          | 1
  only_meanwhile | 1          | 1
  staying_on     | 1          | 2
}

// The browser takes over no gesture while Walk is held, so then the page has to tell them apart.
test "a finger marks the map exactly when it lifts within 10 pixels, and was alone there" {
  set_time_limit(120s)

  tab = with_a_fix_on_a_phone()
  tab.set_frame_rate(1)
  if each(false, true) { tab.finger_down("Walk", 20.0, 20.0, finger: 3) }
  var spot = at(40.0, 150.0)
  for (slip, marks) in [
    (at(0.0, 0.0), true), (at(3.0, 0.0), true), (at(0.0, 11.0), false), (at(-6.0, 7.0), true),
    (at(8.0, -8.0), false), (at(40.0, 0.0), false), (at(10.0, 0.0), true),
  ] {
    spot.x += 30.0
    before = position_of(tab, ".mark:last-of-type")
    land(tab, 1, spot)
    if slip != Vector {} { slide(tab, 1, spot + slip) }
    expect position_of(tab, ".mark:last-of-type") == before
    tab.finger_up()
    expect (slip, is_marked_at(tab, spot)) == (slip, marks)
    expect marks or position_of(tab, ".mark:last-of-type") == before
  }

  caption = tab.bounding_box(css("figcaption"))
  for company in Company.all {
    for other in [at(300.0, 250.0), at(200.0, caption.y + 15.0)] {
      spot.x -= 25.0
      before = position_of(tab, ".mark:last-of-type")
      for moment in 0..3 {
        if company.lands == moment { land(tab, 2, other) }
        if company.lifts == moment { tab.finger_up(finger: 2) }
        if moment == 0 { land(tab, 1, spot) }
        if moment == 1 { tab.finger_up() }
      }

      expect (company, position_of(tab, ".mark:last-of-type")) == (company, before)

      // Nothing is left over to spoil her next tap.
      land(tab, 1, spot)
      tab.finger_up()
      expect is_marked_at(tab, spot)
    }
  }
}

test "a touch that's interrupted, paused or on the caption marks nothing, and the next tap does" {
  set_time_limit(120s)

  tab = with_a_fix_on_a_phone()
  (fix, spot) = (position_of(tab, ".mark"), at(100.0, 150.0))
  land(tab, 1, spot)
  tab.cancel_touch()
  tab.tap(css("figcaption"))
  land(tab, 1, spot)
  tab.press("escape")
  tab.finger_up()
  expect position_of(tab, ".mark") == fix
  tab.press("escape")
  wait(1s)
  land(tab, 1, spot)
  tab.finger_up()
  expect is_marked_at(tab, spot)
}
