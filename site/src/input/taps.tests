// Pressing buttons on a touch screen, where other fingers may be down.
import test_tabs { BrowserTab, becomes_true, css, wait }
import ../rules/vector { Vector }
import ../visitor {
  Screen, any_phone, canvas, click_at, clock, dock_in_the_pantry, land, middle_of, phone, picture,
  show, slide, tap_with_second_finger,
}

with test_tabs

test "while one finger steers, another pauses, mutes, carries on and restarts" {
  set_time_limit(120s)
  tab = any_phone()
  tab.tap("Play")
  is_on_pad = each(true, false)
  tab.finger_down(if is_on_pad { "Paddle" } else { canvas }, 20.0, 20.0)
  wait(200ms)
  tap_with_second_finger(tab, "Pause")
  wait(500ms)
  expect tab.is_visible("Paused") and clock(tab) == "0.2 s"

  tap_with_second_finger(tab, "Sound")
  expect not tab.is_checked("Sound")
  tap_with_second_finger(tab, "Carry on")
  wait(1s)
  expect clock(tab) == "1.2 s" and (picture(tab) == "The slime is flinching") == is_on_pad

  tap_with_second_finger(tab, "Restart")
  wait(200ms)
  expect clock(tab) == "0.0 s" and picture(tab) == "The slime is asleep"
}

test "with a finger still on Paddle, another starts a new attempt from the result card" {
  set_time_limit(120s)
  tab = any_phone()
  tab.tap("Play")

  // Any sooner, a tap in the same place would be the rest of a double tap.
  wait(600ms)
  button = each("Play again", "Try again")
  if button == "Play again" {
    dock_in_the_pantry(tab)
  } else {
    tab.tap("Wake the slime")
    expect becomes_true(30s, () => picture(tab) == "The slime has gone down a drain")
  }

  tab.finger_down("Paddle", 20.0, 20.0)
  wait(3s)
  tap_with_second_finger(tab, button)
  wait(200ms)
  expect clock(tab) == "0.0 s" and picture(tab) == "The slime is asleep"
  expect not tab.is_visible(css("dialog"))
}

// The middle of each button and switch that can be pressed, but for the pads.
fn controls_on(tab: BrowserTab) -> List<Vector> {
  has_card = tab.is_visible(css("dialog"))
  selector = if has_card { "dialog :is(button, input, label)" } else { ":is(.bar, .hint) button" }
  tab.bounding_boxes(css(selector)).map(box => middle_of(box))
}

// This is on the bar, or on the backdrop of a card.
const thumb_rest = Vector { x: 120.0, y: 8.0 }

type Thumb = stays | has_slid | lands_late | lifts_early

fn tap_beside(tab: BrowserTab, thumb: Thumb, pixel: Vector) {
  if thumb != :lands_late { land(tab, thumb_rest) }
  if thumb == :has_slid { slide(tab, thumb_rest + Vector { x: 50.0 }) }
  land(tab, pixel, finger: 2)
  if thumb == :lands_late { land(tab, thumb_rest) }
  if thumb == :lifts_early { tab.finger_up() }

  // No finger is quite still.
  slide(tab, pixel + Vector { x: 4.0, y: -3.0 }, finger: 2)
  tab.finger_up(finger: 2)
  if thumb != :lifts_early { tab.finger_up() }
}

test "whatever a thumb is doing, a tap on any button or switch does just what a click does" {
  set_time_limit(240s)
  (tab, screen) = (phone(size: (667, 375)), Screen.all[each(0..3)])
  show(tab, screen)
  for pixel in controls_on(tab) {
    click_at(tab, pixel)
    clicked = tab.screen()
    for thumb in Thumb.all {
      show(tab, screen)
      tap_beside(tab, thumb, pixel)
      expect tab.screen() == clicked
    }

    show(tab, screen)
    land(tab, pixel)
    tab.finger_up()
    expect tab.screen() == clicked
    show(tab, screen)
  }
}

test "beside a thumb, a tap on any button of a result card puts the card away" {
  set_time_limit(240s)
  (tab, (screen, heading)) =
    (phone(size: (320, 640)), each((Screen.won, "Click!"), (Screen.lost, "Glug.")))
  show(tab, screen)
  for i, pixel in controls_on(tab) {
    if i > 0 { show(tab, screen) }
    expect tab.is_visible(heading)
    tap_beside(tab, Thumb.all[i % Thumb.all.size], pixel)
    expect not tab.is_visible(heading)
  }
}

test "thumb or no thumb, a finger that slides off, scrolls or is canceled presses nothing" {
  set_time_limit(240s)
  (tab, screen) = (phone(size: (667, 375)), each(Screen.playing, Screen.paused))
  has_thumb = each(true, false)
  show(tab, screen)
  before = tab.screen()

  // It goes off and comes back, or goes a short way down as if to scroll, or is canceled.
  paths: [[Vector]] = [[Vector { y: 60.0 }, Vector {}], [Vector { y: 18.0 }], []]
  for i in 0..controls_on(tab).size {
    for path in paths {
      pixel = controls_on(tab)[i]
      if has_thumb { land(tab, thumb_rest) }
      land(tab, pixel, finger: 2)
      for offset in path { slide(tab, pixel + offset, finger: 2) }

      if not path.is_empty() { tab.finger_up(finger: 2) }
      if has_thumb or path.is_empty() { tab.cancel_touch() }
      expect tab.screen() == before
    }
  }
}

test "a finger that lands on a button's very edge and rolls off it presses nothing" {
  tab = phone()
  show(tab, :playing)
  if each(true, false) { land(tab, thumb_rest) }
  tab.finger_down("Pause", 20.0, 42.0, finger: 2)
  tab.finger_move("Pause", 20.0, 48.0, finger: 2)
  tab.finger_up(finger: 2)
  expect not tab.is_visible(css("dialog"))
}
