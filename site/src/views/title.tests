import test_tabs { css, wait }
import ../headphones { Device }
import ../testing/opening { open_title }
import ../testing/prompt_device { PromptDevice }

with test_tabs, Device = PromptDevice {}

test "one lesson plays at a time, until it ends or is pressed again" {
  set_time_limit(120s)

  tab = open_title(frame_rate: 1)
  playing = css("[aria-pressed=true] small")
  tab.click("Hear the chapel")
  wait(3s)
  tab.click("Hear the church")
  wait(7s)
  expect tab.texts(playing) == ["3 strokes"]
  wait(1s)
  expect tab.count(playing) == 0
  tab.click("Hear the mill")
  tab.click("Hear the mill")
  expect tab.count(playing) == 0
}

test "the title fits a phone either way up, and the map keeps clear of the controls" {
  set_time_limit(120s)

  for (width, height) in [(360, 740), (844, 390), (1024, 768)] {
    tab = open_title(window: (width, height))
    expect not tab.overflows_horizontally(css(".words"))
    button = tab.bounding_box("Set out")
    expect button.y + button.height < F64(height)
    tab.click("Set out")
    expect not tab.bounding_box(css("figure")).overlaps(tab.bounding_box(css(".pads")))
    tab.close()
  }
}
