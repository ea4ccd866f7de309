import test_tabs { BrowserTab, becomes_true, css, open_tab, wait }
import ./testing/opening { open_title, set_out }
import ./testing/prompt_device { PromptDevice }
import ./testing/reading { figures, has_first_prompt, position_of, sound_angle, wind_angle }
import ./testing/steering { give_up, hold, turn_by }
import ./world/vector { at }

with test_tabs, Device = PromptDevice {}

test "the page opens on a valley under a blue sky" {
  tab = open_tab("/")
  wait(100ms)
  sky = tab.color_at(css("canvas"), 1270.0, 2.0)
  expect sky.b > sky.r + 30
}

test "setting out turns the screen white, and she's in deep snow" {
  tab = set_out(frame_rate: 60)
  expect has_first_prompt(tab)
  tab.key_down("up")
  wait(100ms)
  expect tab.texts(css(".feeling")) == ["Deep snow."]
  for i in 0..12 {
    pixel = tab.color_at(css("canvas"), 50.0 + 100.0 * F64(i), 30.0 + 65.0 * F64(i))
    expect pixel.r > 205 and pixel.g > 205 and pixel.b > 205
  }
}

test "close up, a cottage's wall is pale wood with snow on it, and not one flat gray" {
  set_time_limit(120s)

  tab = set_out(frame_rate: 2)
  tab.key_down("up")
  wait(30s)
  expect tab.is_visible("A cottage. Nobody comes to the door.")
  var wood = 0, snow = 0
  for i in 0..50 {
    pixel = tab.color_at(css("canvas"), 600.0, 10.0 * F64(i))
    expect pixel.b > 170
    if pixel.r > pixel.b + 15 { wood += 1 }
    if pixel.r > 245 and pixel.b > 245 { snow += 1 }
  }

  expect wood >= 20 and snow >= 3
}

test "Escape pauses and resumes, and hiding the tab pauses" {
  tab = set_out()
  tab.press("escape")
  expect tab.is_visible("Walk on")
  tab.press("escape")
  expect not tab.is_visible("Walk on")
  tab.hide()
  tab.show()
  expect tab.is_visible("Walk on")
}

test "Escape that's held a little too long still pauses" {
  tab = set_out()
  tab.key_down("escape")
  tab.key_repeat("escape")
  tab.key_up("escape")
  expect tab.is_visible("Walk on")
}

test "any key that pauses or resumes does so once, however long it's held" {
  set_time_limit(120s)

  tab = set_out(frame_rate: 1)
  for key in ["enter", "escape"] {
    for pauses in [true, false] {
      if pauses { tab.focus("Pause") }
      tab.key_down(key)
      for _ in 0..4 {
        expect (key, tab.is_visible("Walk on")) == (key, pauses)
        tab.key_repeat(key)
      }

      tab.key_up(key)
      expect (key, tab.is_visible("Walk on")) == (key, pauses)
    }
  }
}

test "a link names its valley, and one that doesn't exist gives the first" {
  set_time_limit(120s)

  tab = set_out(valley: 412)
  expect tab.is_visible("Valley 412")
  for number in ["0", "1000", "snow"] {
    tab.visit("/?valley={number}")
    tab.click("Set out")
    expect tab.is_visible("Valley 1") and tab.address() == "/?valley=1"
  }
}

test "the first valley comes after the last, and a reload stays there" {
  tab = set_out(valley: 999, frame_rate: 2)
  give_up(tab)
  wait(3s)
  tab.click("Next valley")
  tab.reload()
  tab.click("Set out")
  expect tab.is_visible("Valley 1")
}

test "the first walk in README.md goes as it says" {
  set_time_limit(120s)

  tab = open_title()
  tab.click("See the sounds")
  tab.click("Set out")
  wait(1s)
  expect sound_angle(tab, "church_bell").abs() < 6.0
  tab.press("1")
  expect tab.texts(css(".report")) == ["Church, facing west. No fix: there's no other fresh line."]
  hold(tab, "right", 500ms)
  expect sound_angle(tab, "chapel_bell").abs() < 3.0
  tab.press("2")
  expect tab.count(css(".mark")) == 1
  expect tab.texts(css(".report"))
    == ["Chapel, facing northwest. From this fix, the inn is 370 m to the west."]
  hold(tab, "left", 300ms)
  expect wind_angle(tab).abs() > 177.0
  tab.set_frame_rate(1)
  tab.key_down("up")
  expect becomes_true(120s, () => tab.count(css(".sound-fiddle")) == 1)
  turn_by(tab, sound_angle(tab, "fiddle"))
  expect becomes_true(40s, () => tab.is_visible("You reach the inn"))
  expect figures(tab)[0] == "Time 2:01"
}

// Tabs to a control, and presses it.
fn choose(tab: BrowserTab, control: Str, key: Str) {
  for _ in 0..12 {
    if tab.is_focused(control) { break }
    tab.press("tab")
  }

  expect tab.is_focused(control)
  tab.press(key)
}

// Keeps a key down until it has been heard so many times in all.
fn repeat_key(tab: BrowserTab, key: Str, times: Int) {
  tab.key_down(key)
  for _ in 1..times { tab.key_repeat(key) }
  tab.key_up(key)
}

test "all that the pointer can do, from the title to the next valley, the keyboard can too" {
  set_time_limit(240s)

  tab = open_title(frame_rate: 1)
  choose(tab, "Hear the mill", "enter")
  expect tab.texts(css("[aria-pressed=true] small")) == ["creaks"]
  choose(tab, "Set out", "enter")
  choose(tab, "See the sounds", "space")
  expect tab.count(css(".ring")) == 1

  // A mark starts in the middle, goes 10 meters at a press, and stops at the edges of the sheet.
  for (key, times, mark) in [
    ("j", 36, at(-350.0, 0.0)),
    ("i", 27, at(-350.0, -260.0)),
    ("k", 18, at(-350.0, -80.0)),
    ("l", 51, at(160.0, -80.0)),
  ] {
    repeat_key(tab, key, times)
    expect position_of(tab, ".mark") == mark
  }

  // Once she has turned and walked on, the keys make a new mark, beginning from the last.
  for key in ["right", "up"] { hold(tab, key, 3s) }
  repeat_key(tab, "k", 35)
  repeat_key(tab, "l", 20)
  expect tab.count(css(".mark")) == 2
  expect position_of(tab, ".mark:last-of-type") == at(350.0, 260.0)

  choose(tab, "Pause", "enter")
  choose(tab, "Give up and see where I am", "enter")
  wait(8s)

  // She started at (160.9, 87.3), which the map's own errors put at (164.6, -79.1).
  expect tab.texts(css(".scored-mark"))[0] == "5 m off"
  choose(tab, "Next valley", "enter")
  expect tab.is_visible("Valley 2")
}

test "clicking and pressing keys at random breaks nothing" {
  set_time_limit(120s)

  tab = open_title(frame_rate: 1)
  tab.run_random_steps(40)
}
