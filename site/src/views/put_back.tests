// What the ending says and shows, when Set out from here wouldn't start where she stands.
import test_tabs { BrowserTab, css, open_tab, wait }
import ../reading { give_up, position_of }

with test_tabs

const button = "Set out from here"

fn from_the_inn(tab: BrowserTab) -> Text { tab.texts(css("dd"))[3] }

// In so tall a window, the valley is drawn the same size whatever the summary holds.
fn give_up_after(valley: Int, time: Duration) -> BrowserTab {
  tab = open_tab("/?valley={valley}")
  tab.set_frame_rate(1)
  tab.resize(700, 1000)
  tab.click("Set out")
  tab.key_down("up")
  wait(time)
  tab.key_up("up")
  give_up(tab)
  tab
}

test "in valley 682 the ending says and shows where she'd be put back, and she starts there" {
  set_time_limit(120s)

  tab = give_up_after(682, 60s)
  expect from_the_inn(tab) == "130 m"
  expect tab.texts(css(".summary p"))
    == ["Set out from here starts 52 m away, back along your track: too little can be heard here."]
  spot = position_of(tab, ".new-start")
  tab.click(button)
  expect not tab.has_text(css("main"), "back along")
  give_up(tab)
  expect position_of(tab, ".start") == spot and from_the_inn(tab) == "180 m"
  expect tab.count(css(".summary p, .new-start")) == 0
}
