// What the ending says and shows, when Set out from here wouldn't start where she stands.
import random
import test_tabs { css }
import ../testing/opening { set_out }
import ../testing/reading { meters_of, points_of, position_of }
import ../testing/steering { give_up, give_up_and_look, hold, turn_to }
import ../testing/windows { above_summary, are_apart, are_inside, windows_that_fail }

with test_tabs

const button = "Set out from here"

// In so tall a window, the valley is drawn the same size whatever the summary holds.
const tall_window = (700, 1000)

test "in valley 682 the ending says and shows where she'd be put back, and she starts there" {
  set_time_limit(120s)

  tab = set_out(valley: 682, frame_rate: 1, window: tall_window)
  hold(tab, "up", 60s)
  give_up_and_look(tab)
  expect meters_of(tab, "From the inn") == 130.0
  expect tab.texts(css(".summary p"))
    == ["Set out from here starts 52 m away, back along your track: too little can be heard here."]
  spot = position_of(tab, ".new-start")
  tab.click(button)
  expect not tab.has_text(css("main"), "back along")
  give_up_and_look(tab)
  expect position_of(tab, ".start") == spot and meters_of(tab, "From the inn") == 180.0
  expect tab.count(css(".summary p, .new-start")) == 0
}

// In each of these valleys, the first walk ends where another can't begin.
test "walk after walk, she starts where she stood unless the ending said and showed otherwise" {
  set_time_limit(120s)

  (valley, seconds) = each((3, 14s), (682, 70s))
  var rng = random.new(u64(valley)), moves = 0
  tab = set_out(valley: valley, frame_rate: 1, window: tall_window)
  hold(tab, "up", seconds)
  give_up_and_look(tab)
  for _ in 0..5 {
    is_warned = tab.count(css(".summary p")) == 1
    expect is_warned == (tab.count(css(".new-start")) == 1)
    (stood, track) = (position_of(tab, ".finish"), points_of(tab, ".track.line"))
    promised = if is_warned { position_of(tab, ".new-start") } else { stood }
    expect track.has(promised) and is_warned == (promised != stood)
    if is_warned { moves += 1 }
    tab.click(button)
    tab.set_frame_rate(1)
    hold(tab, "right", 1s * rng.below(4))
    hold(tab, "up", 1s * rng.below(15))
    give_up_and_look(tab)
    expect position_of(tab, ".start") == promised
  }

  expect 0 < moves < 5
}

test "where a sleigh starts, she's told that it would be in the way, before the button can be pressed" {
  set_time_limit(120s)

  tab = set_out(valley: 3, frame_rate: 1)
  hold(tab, "up", 14s)
  give_up(tab)
  expect tab.is_disabled(button)
  expect tab.attribute(button, "aria-describedby") == "setback"
  expect tab.texts(css("#setback"))
    == ["Set out from here starts 3 m away, back along your track: a sleigh would be in the way."]
}

test "near the inn, the warning, the buttons, the spot and a figure are all in view in any window" {
  set_time_limit(240s)

  // The wind is behind her, so it doesn't turn her. The bearings make a list that has to scroll.
  tab = set_out(has_touch_screen: each(false, true), sees_sounds: true)
  turn_to(tab, 270.5)
  tab.set_frame_rate(1)
  tab.press("i")
  for _ in 0..13 {
    tab.press("1")
    hold(tab, "up", 8s)
  }

  give_up_and_look(tab, frame_rate: 1)
  expect meters_of(tab, "From the inn") == 58.0
  expect tab.texts(css(".summary p"))
    == ["Set out from here starts 42 m away, back along your track: the inn is too near."]
  tab.click(css("summary"))
  spoiled_in = windows_that_fail(tab, settle: 1s, window => {
    in_summary = tab.bounding_boxes(css(".summary :is(p, button)"))
    (on_track, room) = (tab.bounding_boxes(css(".new-start, .miss")), above_summary(tab, window))
    expect (in_summary.size, on_track.size) == (4, 2)
    are_inside(in_summary, window)
      and are_apart(in_summary)
      and are_inside(on_track, room)
      and room.height > 0.2 * window.height
  })

  expect spoiled_in == []
}
