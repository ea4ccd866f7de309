import test_tabs { BoundingBox, BrowserTab, css, open_tab, wait }
import ../reading { give_up, tap_map }

with test_tabs

fn set_out_in(width: Int, height: Int) -> BrowserTab {
  tab = open_tab("/?valley=1")
  tab.set_frame_rate(1)
  tab.resize(width, height)
  tab.click("Set out")
  wait(1s)
  tab
}

// Whether all of a box is inside a window of this width, and above the summary.
fn is_in_view(box: BoundingBox, width: Int, summary: BoundingBox) -> Bool {
  box.x >= 0.0
    and box.x + box.width <= F64(width)
    and box.y >= 0.0
    and box.y + box.height <= summary.y
}

test "the whole figure of a mark at the road's west end, in the south or in a corner can be read" {
  set_time_limit(120s)

  has_list = each(false, true)
  tab = set_out_in(390, 844)
  for (across, down, meters) in [
    (8.3, 56.0, some(470.0)), (50.0, 94.0, some(361.0)),
    (1.0, 1.0, none), (99.0, 1.0, none), (1.0, 99.0, none), (99.0, 99.0, none),
  ] {
    tap_map(tab, across, down)
    if has_list { tab.press("1") }
    give_up(tab)
    tab.set_frame_rate(1)
    if has_list { tab.click(css("summary")) }
    if meters is some(right) {
      expect tab.texts(css(".miss"))[0].replace(" m off", "").to_float()?.is_near(right, 1.0)
        == true
    }

    for (width, height) in [(320, 480), (844, 390), (768, 1024), (1280, 800), (390, 844)] {
      tab.resize(width, height)
      wait(1s)
      (figure, summary) = (tab.bounding_box(css(".miss text")), tab.bounding_box(css(".summary")))
      expect (across, down, width, is_in_view(figure, width, summary))
        == (across, down, width, true)
    }

    tab.click("Try again")
    wait(1s)
  }
}
