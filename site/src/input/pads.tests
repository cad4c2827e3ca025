import test_tabs
import ../visitor { phone }

with test_tabs

test "on a sideways phone, Wake the slime is between the pads, or above them if there's no room" {
  (size, is_between) = each(((667, 375), true), ((568, 320), true), ((480, 320), false))
  tab = phone(size: size)
  tab.tap("Play")
  wake = tab.bounding_box("Wake the slime")
  (left, right) = (tab.bounding_box("Square up"), tab.bounding_box("Back up"))
  if is_between {
    expect left.x + left.width <= wake.x and wake.x + wake.width <= right.x
    expect wake.y > max(left.y, right.y)
  } else {
    expect wake.y + wake.height <= min(left.y, right.y)
  }
}
