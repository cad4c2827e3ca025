import test_tabs { css, open_tab, wait }

with test_tabs

test "the slime is drawn in green, and crawls" {
  tab = open_tab("/")
  tab.resize(1184, 560)
  wait(100ms)
  expect tab.color_at(css("canvas"), 208.0, 310.0).g > 110
  wait(4s)
  expect tab.color_at(css("canvas"), 208.0, 310.0).g < 80
}

// At this size the first dungeon is drawn at a scale of 1, and is 40 pixels in from the corner.
test "the sign by the door shows the lock's teeth: tall, short, middle and tall" {
  tab = open_tab("/")
  tab.resize(1184, 560)
  wait(100ms)
  colors = [0.0, 1.0, 2.0, 3.0].map(i => tab.color_at(css("canvas"), 785.0 + 9.5 * i, 159.0))
  coral = (255, 107, 129)
  blue = (95, 227, 255)
  cream = (255, 244, 214)
  expect colors.map(it => (it.r, it.g, it.b)) == [coral, blue, cream, coral]
}
