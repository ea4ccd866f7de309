// How a page test checks a layout. A window is given as the box that it fills.
import test_tabs { BoundingBox, BrowserTab, css, wait }
import ../world/vector { Vector, at }

// Windows from a small phone's to a desktop's, of every shape.
fn window_sizes() -> List<(Int, Int)> {
  widths = [320, 481, 568, 683, 800, 960, 961, 1400]
  heights = [320, 480, 481, 650, 1000]
  widths
    .flat_map(width => heights.map(height => (width, height)))
    .filter(((width, height)) => width >= 568 or height >= 480)
}

// The ending is measured and drawn again after a resize, so a test of that gives it time to settle.
pub fn resize(tab: BrowserTab, width: Int, height: Int, settle: Duration = 0s) -> BoundingBox {
  tab.resize(width, height)
  wait(settle)
  BoundingBox { x: 0.0, y: 0.0, width: F64(width), height: F64(height) }
}

// Tries each size of window, and gives those in which the page isn't right.
pub fn windows_that_fail(
  tab: BrowserTab,
  is_right: fn(BoundingBox) -> Bool,
  settle: Duration = 0s,
) -> List<(Int, Int)> {
  window_sizes().filter(((width, height)) => not is_right(resize(tab, width, height, settle)))
}

// The part of the ending's window that's left for the valley.
pub fn above_summary(tab: BrowserTab, window: BoundingBox) -> BoundingBox {
  BoundingBox { ..window, height: tab.bounding_box(css(".summary")).y }
}

pub fn are_inside(boxes: [BoundingBox], area: BoundingBox) -> Bool {
  boxes.all(box => {
    box.x >= area.x
      and box.x + box.width <= area.x + area.width
      and box.y >= area.y
      and box.y + box.height <= area.y + area.height
  })
}

pub fn are_apart(boxes: [BoundingBox]) -> Bool {
  boxes.all(box => boxes.count(other => other.overlaps(box)) == 1)
}

pub fn middle_of(box: BoundingBox) -> Vector {
  at(box.x + box.width / 2.0, box.y + box.height / 2.0)
}
