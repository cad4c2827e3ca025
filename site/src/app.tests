import test_tabs { css, open_tab, wait }

with test_tabs

test "the slime is drawn in green, and crawls" {
  tab = open_tab("/")
  tab.resize(1184, 560)
  wait(100ms)
  expect tab.color_at(css("canvas"), 208.0, 310.0).g > 110
  wait(4s)
  expect tab.color_at(css("canvas"), 208.0, 310.0).g < 80
}
