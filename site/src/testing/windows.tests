// How a page test tries every size of window.

// Windows from a small phone's to a desktop's, of every shape.
pub fn window_sizes() -> List<(Int, Int)> {
  widths = [320, 481, 568, 683, 800, 960, 961, 1400]
  heights = [320, 480, 481, 650, 1000]
  widths
    .flat_map(width => heights.map(height => (width, height)))
    .filter(((width, height)) => width >= 568 or height >= 480)
}
