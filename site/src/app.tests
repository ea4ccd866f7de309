import test_tabs { becomes_true, css, open_tab, wait }
import ./testing/opening { open_title, set_out }
import ./testing/prompt_device { PromptDevice }
import ./testing/reading { has_first_prompt }
import ./testing/steering { give_up }

with test_tabs, Device = PromptDevice {}

test "the page opens on a valley under a blue sky" {
  tab = open_tab("/")
  wait(100ms)
  sky = tab.color_at(css("canvas"), 1270.0, 2.0)
  expect sky.b > sky.r + 30
}

test "setting out turns the screen white, and she's in deep snow" {
  tab = set_out(frame_rate: 60)
  expect has_first_prompt(tab)
  tab.key_down("up")
  wait(100ms)
  expect tab.texts(css(".feeling")) == ["Deep snow."]
  for i in 0..12 {
    pixel = tab.color_at(css("canvas"), 50.0 + 100.0 * F64(i), 30.0 + 65.0 * F64(i))
    expect pixel.r > 205 and pixel.g > 205 and pixel.b > 205
  }
}

test "close up, a cottage's wall is pale wood with snow on it, and not one flat gray" {
  set_time_limit(120s)

  tab = set_out(frame_rate: 2)
  tab.key_down("up")
  wait(30s)
  expect tab.is_visible("A cottage. Nobody comes to the door.")
  var wood = 0, snow = 0
  for i in 0..50 {
    pixel = tab.color_at(css("canvas"), 600.0, 10.0 * F64(i))
    expect pixel.b > 170
    if pixel.r > pixel.b + 15 { wood += 1 }
    if pixel.r > 245 and pixel.b > 245 { snow += 1 }
  }

  expect wood >= 20 and snow >= 3
}

test "Escape pauses and resumes, and hiding the tab pauses" {
  tab = set_out()
  tab.press("escape")
  expect tab.is_visible("Walk on")
  tab.press("escape")
  expect not tab.is_visible("Walk on")
  tab.hide()
  tab.show()
  expect tab.is_visible("Walk on")
}

test "Escape that's held a little too long still pauses" {
  tab = set_out()
  tab.key_down("escape")
  tab.key_repeat("escape")
  tab.key_up("escape")
  expect tab.is_visible("Walk on")
}

test "any key that pauses or resumes does so once, however long it's held" {
  set_time_limit(120s)

  tab = set_out(frame_rate: 1)
  for key in ["enter", "escape"] {
    for pauses in [true, false] {
      if pauses { tab.focus("Pause") }
      tab.key_down(key)
      for _ in 0..4 {
        expect (key, tab.is_visible("Walk on")) == (key, pauses)
        tab.key_repeat(key)
      }

      tab.key_up(key)
      expect (key, tab.is_visible("Walk on")) == (key, pauses)
    }
  }
}

test "one lesson plays at a time, until it ends or is pressed again" {
  set_time_limit(120s)

  tab = open_title(frame_rate: 1)
  playing = css("[aria-pressed=true] small")
  tab.click("Hear the chapel")
  wait(3s)
  tab.click("Hear the church")
  wait(7s)
  expect tab.texts(playing) == ["3 strokes"]
  wait(1s)
  expect tab.count(playing) == 0
  tab.click("Hear the mill")
  tab.click("Hear the mill")
  expect tab.count(playing) == 0
}

test "a link names its valley, and one that doesn't exist gives the first" {
  set_time_limit(120s)

  tab = set_out(valley: 412)
  expect tab.is_visible("Valley 412")
  for number in ["0", "1000", "snow"] {
    tab.visit("/?valley={number}")
    tab.click("Set out")
    expect tab.is_visible("Valley 1") and tab.address() == "/?valley=1"
  }
}

test "the first valley comes after the last, and a reload stays there" {
  tab = set_out(valley: 999, frame_rate: 2)
  give_up(tab)
  wait(3s)
  tab.click("Next valley")
  tab.reload()
  tab.click("Set out")
  expect tab.is_visible("Valley 1")
}

test "she's told when she crosses a road" {
  set_time_limit(120s)

  tab = set_out(frame_rate: 1)
  tab.key_down("up")
  expect becomes_true(60s, () => tab.is_visible("Packed snow. This is a road."))
  expect becomes_true(10s, () => tab.is_visible("Deep snow."))
}

test "the title fits a phone either way up, and the map keeps clear of the controls" {
  set_time_limit(120s)

  for (width, height) in [(360, 740), (844, 390), (1024, 768)] {
    tab = open_title(window: (width, height))
    expect not tab.overflows_horizontally(css(".words"))
    button = tab.bounding_box("Set out")
    expect button.y + button.height < F64(height)
    tab.click("Set out")
    expect not tab.bounding_box(css("figure")).overlaps(tab.bounding_box(css(".pads")))
    tab.close()
  }
}

test "clicking and pressing keys at random breaks nothing" {
  set_time_limit(120s)

  tab = open_title(frame_rate: 1)
  tab.run_random_steps(40)
}
