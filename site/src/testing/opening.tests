// How a page test opens the page.
import test_tabs { BrowserTab, open_blank_tab }

// Every frame has to be painted, so a test that waits for long asks for fewer than this.
pub const usual_frame_rate = 10

// The window is 1280 by 800 unless its size is given.
pub fn open_title(
  valley: Int = 1,
  frame_rate: Int = usual_frame_rate,
  window: (Int, Int)? = none,
  has_touch_screen: Bool = false,
) -> BrowserTab {
  tab = open_blank_tab()
  if has_touch_screen { tab.add_touch_screen() }
  tab.visit("/?valley={valley}")
  tab.set_frame_rate(frame_rate)
  if window is some((width, height)) { tab.resize(width, height) }
  tab
}

// Opens the title, and begins a walk. A test that reads or steers by the ring has to see the
// sounds.
pub fn set_out(
  valley: Int = 1,
  frame_rate: Int = usual_frame_rate,
  window: (Int, Int)? = none,
  has_touch_screen: Bool = false,
  sees_sounds: Bool = false,
) -> BrowserTab {
  tab = open_title(valley, frame_rate, window, has_touch_screen)
  tab.click("Set out")
  if sees_sounds { tab.click("See the sounds") }
  tab
}
