// Pressing buttons on a touch screen, where other fingers may be down.
import test_tabs { becomes_true, css, wait }
import ./visitor { any_phone, canvas, clock, dock_in_the_pantry, picture, tap_with_second_finger }

with test_tabs

test "while one finger steers, another pauses, mutes, carries on and restarts" {
  set_time_limit(120s)
  tab = any_phone()
  tab.tap("Play")
  is_on_pad = each(true, false)
  tab.finger_down(if is_on_pad { "Paddle" } else { canvas }, 20.0, 20.0)
  wait(200ms)
  tap_with_second_finger(tab, "Pause")
  wait(500ms)
  expect tab.is_visible("Paused") and clock(tab) == "0.2 s"

  tap_with_second_finger(tab, "Sound")
  expect not tab.is_checked("Sound")
  tap_with_second_finger(tab, "Carry on")
  wait(1s)
  expect clock(tab) == "1.2 s" and (picture(tab) == "The slime is flinching") == is_on_pad

  tap_with_second_finger(tab, "Restart")
  wait(200ms)
  expect clock(tab) == "0.0 s" and picture(tab) == "The slime is asleep"
}

test "with a finger still on Paddle, another starts a new attempt from the result card" {
  set_time_limit(120s)
  tab = any_phone()
  tab.tap("Play")
  button = each("Play again", "Try again")
  if button == "Play again" {
    dock_in_the_pantry(tab)
  } else {
    tab.tap("Wake the slime")
    expect becomes_true(30s, () => picture(tab) == "The slime has gone down a drain")
  }

  tab.finger_down("Paddle", 20.0, 20.0)
  wait(3s)
  tap_with_second_finger(tab, button)
  wait(200ms)
  expect clock(tab) == "0.0 s" and picture(tab) == "The slime is asleep"
  expect not tab.is_visible(css("dialog"))
}
