import test_tabs { BrowserTab, becomes_true, wait }
import ../visitor { canvas, clock, first_dungeon, phone, picture, point_at_pantry_lock }

with test_tabs

// This is far to the east of the key, so swimming toward it pokes the slime.
fn hold_mouse_to_the_east(tab: BrowserTab) {
  tab.point_at(canvas, 1000.0, 280.0)
  tab.pointer_down()
}

test "a mouse that's held on the dungeon wakes the slime, and steers" {
  tab = first_dungeon()
  hold_mouse_to_the_east(tab)
  wait(1200ms)
  expect picture(tab) == "The slime is flinching"
}

test "held keys overrule the mouse even if they cancel out, and it steers once they're let go" {
  tab = first_dungeon()
  for key in ["left", "right"] { tab.key_down(key) }

  hold_mouse_to_the_east(tab)
  wait(1200ms)
  expect picture(tab) == "The slime is heading for the cheese"

  for key in ["left", "right"] { tab.key_up(key) }

  expect becomes_true(1200ms, () => picture(tab) == "The slime is flinching")
}

test "holding the pointer on the lock swims the key into it" {
  tab = first_dungeon()
  tab.click("Wake the slime")
  wait(8s)
  point_at_pantry_lock(tab)
  expect becomes_true(5s, () => picture(tab) == "The key is in the lock")
}

test "a pointer that has been lifted doesn't steer" {
  tab = first_dungeon()
  tab.point_at(canvas, 1000.0, 280.0)
  tab.pointer_down()
  tab.pointer_up()
  tab.point_at(canvas, 1010.0, 280.0)
  wait(2s)
  expect clock(tab) == "2.0 s" and picture(tab) == "The slime is heading for the cheese"
}

test "a finger that's held on the dungeon still steers after another has brushed it" {
  tab = phone()
  tab.tap("Play")
  tab.finger_down(canvas, 380.0, 270.0)
  tab.finger_down(canvas, 20.0, 400.0, finger: 2)
  tab.finger_up(finger: 2)
  wait(1200ms)
  expect picture(tab) == "The slime is flinching"
}

// The key faces east, so only a finger to the east makes it poke the slime this soon.
test "whichever of three fingers is left on the dungeon steers, toward where it has slid to" {
  set_time_limit(120s)
  tab = phone()
  tab.tap("Play")
  (first, second, kept) = each((1, 2, 3), (2, 1, 3), (1, 3, 2), (3, 1, 2), (2, 3, 1), (3, 2, 1))
  for finger in 1..=3 {
    tab.finger_down(canvas, 10.0, 100.0 * F64(finger), finger: finger)
  }

  tab.finger_move(canvas, 380.0, 270.0, finger: kept)
  for finger in [first, second] { tab.finger_up(finger: finger) }

  wait(1200ms)
  expect picture(tab) == "The slime is flinching"
}
