import random
import test_tabs { BoundingBox, BrowserTab, css, wait }
import ../testing/opening { set_out }
import ../testing/steering { click_map, give_up_and_look, tap_map }
import ../testing/windows { above_summary, are_inside, middle_of, resize, windows_that_fail }
import ../world/sketch { to_map }
import ../world/vector { at }

with test_tabs

test "the whole figure of a mark at the road's west end, in the south or in a corner can be read" {
  set_time_limit(120s)

  has_list = each(false, true)
  tab = set_out(frame_rate: 1, window: (390, 844))
  wait(1s)
  for (across, down, meters) in [
    (8.3, 56.0, some(470.0)), (50.0, 94.0, some(361.0)),
    (1.0, 1.0, none), (99.0, 1.0, none), (1.0, 99.0, none), (99.0, 99.0, none),
  ] {
    tap_map(tab, across, down)
    if has_list { tab.press("1") }
    give_up_and_look(tab, frame_rate: 1)
    if has_list { tab.click(css("summary")) }
    if meters is some(right) {
      expect tab.texts(css(".scored-mark"))[0].replace(" m off", "").to_float()?.is_near(right, 1.0)
        == true
    }

    for (width, height) in [(320, 480), (844, 390), (768, 1024), (1280, 800), (390, 844)] {
      room = above_summary(tab, resize(tab, width, height, settle: 1s))
      is_whole = are_inside([tab.bounding_box(css(".scored-mark text"))], room)
      expect (across, down, width, is_whole) == (across, down, width, true)
    }

    tab.click("Try again")
    wait(1s)
  }
}

// A place along one side of the map's drawing, from one edge to the other.
type Tenths = Int where 0 <= it <= 10

// Whether each figure is in view, and just over its own cross, which is in view too.
fn shows_every_score(tab: BrowserTab, window: BoundingBox) -> Bool {
  (figures, crosses) =
    (tab.bounding_boxes(css(".scored-mark text")), tab.bounding_boxes(css(".scored-mark path")))
  expect figures.size == crosses.size
  for i, figure in figures {
    cross = crosses[i]
    is_over_it = figure.x < middle_of(cross).x < figure.x + figure.width
      and (figure.y + figure.height - cross.y).abs() < 8.0
    if not is_over_it { return false }
  }

  are_inside(figures + crosses, above_summary(tab, window))
}

fn mark_and_give_up(marks: [(Tenths, Tenths)], has_list: Bool) -> BrowserTab {
  tab = set_out(frame_rate: 1, window: (1280, 800))
  wait(1s)
  tab.key_down("up")
  for (across, down) in marks {
    tap_map(tab, 0.5 + 9.9 * F64(across), 0.5 + 9.9 * F64(down))
    if has_list {
      for key in ["1", "4"] { tab.press(key) }
    }

    wait(3s)
  }

  give_up_and_look(tab, frame_rate: 1)
  if has_list { tab.click(css("summary")) }
  expect tab.count(css(".scored-mark")) == marks.size
  tab
}

// A page takes seconds to open, so this draws its own few cases. shots.tests draws many more.
test "wherever she marks, in any window, each figure is whole and just over its cross" {
  set_time_limit(120s)

  seed = each(0..5)
  var rng = random.new(u64(seed))
  marks = List.filled_by(1 + seed % 3, _ => (Tenths(rng.below(11)), Tenths(rng.below(11))))
  tab = mark_and_give_up(marks, has_list: seed % 2 == 1)
  for _ in 0..4 {
    (width, height) = (320 + rng.below(1000), 320 + rng.below(700))
    window = resize(tab, width, height, settle: 1s)
    expect (width, height, shows_every_score(tab, window)) == (width, height, true)
  }
}

test "in a tall, narrow window, a mark low in the east has its whole figure" {
  set_time_limit(120s)

  tab = mark_and_give_up([(9, 10)], has_list: false)
  expect shows_every_score(tab, resize(tab, 324, 1200, settle: 1s))
}

test "in any window, marks in all four corners and a long list leave every figure whole" {
  set_time_limit(120s)

  tab = mark_and_give_up([(0, 0), (10, 0), (0, 10), (10, 10), (5, 0)], has_list: true)
  expect windows_that_fail(tab, settle: 1s, window => shows_every_score(tab, window)) == []
}

test "in any window, marks at the floor's four ends show above the summary" {
  set_time_limit(120s)

  tab = set_out(frame_rate: 1, sees_sounds: true)
  tab.key_down("up")
  for end in [at(0.0, -200.0), at(0.0, 200.0), at(-300.0, 0.0), at(300.0, 0.0)] {
    wait(3s)
    click_map(tab, to_map(end))
  }

  give_up_and_look(tab, frame_rate: 1)
  spoiled_in = windows_that_fail(tab, settle: 1s, window => {
    crosses = tab.bounding_boxes(css(".scored-mark path"))
    expect crosses.size == 4
    are_inside(crosses, above_summary(tab, window))
  })

  expect spoiled_in == []
}
