import random
import test_tabs { BoundingBox, BrowserTab, css, wait }
import ../testing/opening { set_out }
import ../testing/steering { give_up_and_look, tap_map }
import ../testing/windows { window_sizes }

with test_tabs

// Whether all of a box is inside a window of this width, and above the summary.
fn is_in_view(box: BoundingBox, width: Int, summary: BoundingBox) -> Bool {
  box.x >= 0.0
    and box.x + box.width <= F64(width)
    and box.y >= 0.0
    and box.y + box.height <= summary.y
}

test "the whole figure of a mark at the road's west end, in the south or in a corner can be read" {
  set_time_limit(120s)

  has_list = each(false, true)
  tab = set_out(frame_rate: 1, window: (390, 844))
  wait(1s)
  for (across, down, meters) in [
    (8.3, 56.0, some(470.0)), (50.0, 94.0, some(361.0)),
    (1.0, 1.0, none), (99.0, 1.0, none), (1.0, 99.0, none), (99.0, 99.0, none),
  ] {
    tap_map(tab, across, down)
    if has_list { tab.press("1") }
    give_up_and_look(tab, frame_rate: 1)
    if has_list { tab.click(css("summary")) }
    if meters is some(right) {
      expect tab.texts(css(".miss"))[0].replace(" m off", "").to_float()?.is_near(right, 1.0)
        == true
    }

    for (width, height) in [(320, 480), (844, 390), (768, 1024), (1280, 800), (390, 844)] {
      tab.resize(width, height)
      wait(1s)
      (figure, summary) = (tab.bounding_box(css(".miss text")), tab.bounding_box(css(".summary")))
      expect (across, down, width, is_in_view(figure, width, summary))
        == (across, down, width, true)
    }

    tab.click("Try again")
    wait(1s)
  }
}

// A place along one side of the map's drawing, from one edge to the other.
type Tenths = Int where 0 <= it <= 10

// Whether each figure is in view, and just over its own cross, which is in view too.
fn shows_every_score(tab: BrowserTab, width: Int) -> Bool {
  (figures, crosses) =
    (tab.bounding_boxes(css(".miss text")), tab.bounding_boxes(css(".miss path")))
  summary = tab.bounding_box(css(".summary"))
  expect figures.size == crosses.size
  for i, figure in figures {
    cross = crosses[i]
    is_over_it = figure.x < cross.x + cross.width / 2.0 < figure.x + figure.width
      and (figure.y + figure.height - cross.y).abs() < 8.0
    if not (is_over_it and [figure, cross].all(box => is_in_view(box, width, summary))) {
      return false
    }
  }

  true
}

fn mark_and_give_up(marks: [(Tenths, Tenths)], has_list: Bool) -> BrowserTab {
  tab = set_out(frame_rate: 1, window: (1280, 800))
  wait(1s)
  tab.key_down("up")
  for (across, down) in marks {
    tap_map(tab, 0.5 + 9.9 * F64(across), 0.5 + 9.9 * F64(down))
    if has_list {
      for key in ["1", "4"] { tab.press(key) }
    }

    wait(3s)
  }

  give_up_and_look(tab, frame_rate: 1)
  if has_list { tab.click(css("summary")) }
  expect tab.count(css(".miss")) == marks.size
  tab
}

// A page takes seconds to open, so this draws its own few cases. shots.tests draws many more.
test "wherever she marks, in any window, each figure is whole and just over its cross" {
  set_time_limit(120s)

  seed = each(0..5)
  var rng = random.new(u64(seed))
  marks = List.filled_by(1 + seed % 3, _ => (Tenths(rng.below(11)), Tenths(rng.below(11))))
  tab = mark_and_give_up(marks, has_list: seed % 2 == 1)
  for _ in 0..4 {
    (width, height) = (320 + rng.below(1000), 320 + rng.below(700))
    tab.resize(width, height)
    wait(1s)
    expect (width, height, shows_every_score(tab, width)) == (width, height, true)
  }
}

test "in a tall, narrow window, a mark low in the east has its whole figure" {
  set_time_limit(120s)

  tab = mark_and_give_up([(9, 10)], has_list: false)
  tab.resize(324, 1200)
  wait(1s)
  expect shows_every_score(tab, 324)
}

test "in any window, marks in all four corners and a long list leave every figure whole" {
  set_time_limit(120s)

  tab = mark_and_give_up([(0, 0), (10, 0), (0, 10), (10, 10), (5, 0)], has_list: true)
  var spoiled_in = List<(Int, Int)>()
  for (width, height) in window_sizes() {
    tab.resize(width, height)
    wait(1s)
    if not shows_every_score(tab, width) { spoiled_in.push((width, height)) }
  }

  expect (spoiled_in.size, spoiled_in) == (0, [])
}
