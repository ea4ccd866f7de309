import test_tabs { css, open_tab, wait }

with test_tabs

test "the page opens on a valley under a blue sky" {
  tab = open_tab("/")
  wait(100ms)
  sky = tab.color_at(css("canvas"), 1270.0, 2.0)
  expect sky.b > sky.r + 30
}
