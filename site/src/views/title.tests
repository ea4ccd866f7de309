import test_tabs { css, wait }
import ../headphones { Device }
import ../testing/opening { open_title }
import ../testing/prompt_device { PromptDevice }

with test_tabs, Device = PromptDevice {}

test "one lesson plays at a time, until it ends or is pressed again" {
  set_time_limit(120s)

  tab = open_title(frame_rate: 1)
  playing = css("[aria-pressed=true] small")
  tab.click("Hear the chapel")
  wait(3s)
  tab.click("Hear the church")
  wait(7s)
  expect tab.texts(playing) == ["3 strokes"]
  wait(1s)
  expect tab.count(playing) == 0
  tab.click("Hear the mill")
  tab.click("Hear the mill")
  expect tab.count(playing) == 0
}

test "the title says how to learn the sounds, and gives advice on the one that's playing" {
  set_time_limit(120s)

  tab = open_title(frame_rate: 1)
  status = css(".lessons [role=status]")
  expect tab.texts(status) == ["Press each one to learn its sound before you go."]
  for (sound, words) in [
    ("church", "Count the strokes. A bell's count never changes."),
    ("mill", "Like every sound, it carries farther downwind."),
    ("sleigh", "It passes from left to right. If not, swap your headphones."),
    ("inn", "You'll hear this only when you're nearly there."),
  ] {
    tab.click("Hear the {sound}")
    expect tab.texts(status) == [words]
  }
}

test "the title fits a phone either way up, and the map keeps clear of the controls" {
  set_time_limit(120s)

  for (width, height) in [(360, 740), (844, 390), (1024, 768)] {
    tab = open_title(window: (width, height))
    expect not tab.overflows_horizontally(css(".words"))
    button = tab.bounding_box("Set out")
    expect button.y + button.height < F64(height)
    tab.click("Set out")
    expect not tab.bounding_box(css("figure")).overlaps(tab.bounding_box(css(".pads")))
    tab.close()
  }
}
