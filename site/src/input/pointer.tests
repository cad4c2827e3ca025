import test_tabs { becomes_true, wait }
import ../visitor { canvas, first_dungeon, picture }

with test_tabs

// This is far to the east of the key, so swimming toward it pokes the slime.
fn hold_mouse_to_the_east(tab: test_tabs.BrowserTab) {
  tab.point_at(canvas, 1000.0, 280.0)
  tab.pointer_down()
}

test "a mouse that's held on the dungeon wakes the slime, and steers" {
  tab = first_dungeon()
  hold_mouse_to_the_east(tab)
  wait(1200ms)
  expect picture(tab) == "The slime is flinching"
}

test "held keys overrule the mouse even if they cancel out, and it steers once they're let go" {
  tab = first_dungeon()
  for key in ["left", "right"] { tab.key_down(key) }

  hold_mouse_to_the_east(tab)
  wait(1200ms)
  expect picture(tab) == "The slime is heading for the cheese"

  for key in ["left", "right"] { tab.key_up(key) }

  expect becomes_true(1200ms, () => picture(tab) == "The slime is flinching")
}
