// What ends a pause, and what doesn't.
import test_tabs { BoundingBox, BrowserTab, css, wait }
import ./rules/dungeons
import ./rules/game { Game }
import ./rules/helpers { run }
import ./rules/swimming { Helm }
import ./rules/vector { Vector }
import ./visitor {
  any_phone, click_at, clock, color_in, coral, dock_in_the_pantry, first_dungeon, land, middle_of,
  phone, picture, tall_teeth, tap_with_second_finger,
}

with test_tabs

const card = css("dialog")

fn is_outside_card(tab: BrowserTab, pixel: Vector) -> Bool {
  not tab.bounding_box(card)
    .overlaps(BoundingBox { x: pixel.x, y: pixel.y, width: 1.0, height: 1.0 })
}

test "tapping the pads or the dungeon round the card leaves the pause, and the key, as they were" {
  set_time_limit(120s)
  tab = any_phone()
  tab.set_reduced_motion(true)
  tab.tap("Play")
  wait(200ms)
  var model = Game(dungeons.all[0])
  tab.finger_down("Turn right", 20.0, 20.0)
  wait(200ms)
  _ = run(edit model, Helm { turn: :right }, 12)

  tab.finger_up()
  tab.finger_down("Paddle", 20.0, 20.0)
  pads = tab.bounding_boxes(css(".pads button")).map(box => middle_of(box))
  tap_with_second_finger(tab, "Pause")
  tab.finger_up()
  for pixel in (pads + [Vector { x: 5.0, y: 80.0 }]).filter(it => is_outside_card(tab, it)) {
    land(tab, pixel)
    tab.finger_up()
    wait(200ms)
    expect tab.is_visible("Paused") and clock(tab) == "0.2 s"
  }

  tab.tap("Carry on")
  expect tab.count(css(".pads .held")) == 0
  wait(200ms)
  _ = run(edit model, Helm {}, 12)

  // At this size the camera shows the whole dungeon, once it has settled.
  tab.press("p")
  tab.resize(1184, 720)
  wait(3s)
  expect clock(tab) == "0.4 s" and tall_teeth(model).all(it => color_in(tab, model, it) == coral)
}

test "a click outside the card leaves it up" {
  tab = first_dungeon()
  tab.resize(1280, 760)
  tab.click("Wake the slime")
  tab.click("Pause")
  click_at(tab, Vector { x: 100.0, y: 400.0 })
  wait(200ms)
  expect tab.is_visible("Paused") and clock(tab) == "0.0 s"
}

test "no tap or click anywhere outside the card ends a pause, beside a thumb or not" {
  set_time_limit(120s)
  tab = any_phone()
  tab.tap("Play")
  tab.press("space")
  buttons = tab.bounding_boxes(css("button")).map(box => middle_of(box))
  tab.press("p")
  (window, box) = (tab.bounding_box(css("main")), tab.bounding_box(card))
  across = [2.0, box.x - 3.0, window.width / 2.0, box.x + box.width + 3.0]
  down = [2.0, box.y - 3.0, window.height / 2.0, box.y + box.height + 3.0]
  pixels = buttons + across.flat_map(x => down.map(y => Vector { x, y }))
  for i, pixel in pixels.filter(it => is_outside_card(tab, it)) {
    click_at(tab, pixel)
    land(tab, pixel)
    if i % 2 == 0 { land(tab, Vector { x: 4.0, y: 100.0 }, finger: 2) }
    tab.finger_up()
    if i % 2 == 0 { tab.finger_up(finger: 2) }
    expect tab.is_visible("Paused")
  }
}

// The fingers lift so soon that a browser would take them for taps.
test "lifting a finger that was down before the card came up presses nothing, wherever it is" {
  set_time_limit(120s)
  (tab, has_thumb) = (phone(size: each((390, 760), (760, 390))), each(false, true))
  tab.tap("Play")
  tab.press("space")
  bar = tab.bounding_boxes(css(".bar button"))
  tab.press("p")
  paused = tab.screen()
  for box in tab.bounding_boxes(css("dialog :is(button, input)")) + bar {
    // It lands during play, or on the card of an earlier pause.
    for presses_before in [1, 0] {
      for _ in 0..presses_before { tab.press("p") }
      if has_thumb { land(tab, Vector { x: 4.0, y: 100.0 }, finger: 2) }
      land(tab, middle_of(box))
      for _ in presses_before..2 { tab.press("p") }

      tab.finger_up()
      if has_thumb { tab.finger_up(finger: 2) }
      expect tab.screen() == paused
    }
  }
}

test "off the card's buttons only P, Escape and R end a pause, and a phone's Back doesn't" {
  set_time_limit(120s)
  tab = first_dungeon()
  tab.click("Wake the slime")
  tab.press("p")

  // This is how a browser tells a card of Back.
  tab.fire_event(card, "cancel")
  expect tab.is_visible("Paused")

  endings = ["p", "escape", "shift+escape", "r"]
  others = [
    "up", "down", "left", "right", "w", "a", "s", "d", "m", "x", "tab", "backspace", "ctrl+p",
  ]
  for key in others[..] + endings {
    tab.press(key)
    expect tab.is_visible("Paused") == not endings.has(key)
    if not tab.is_visible("Paused") { tab.press("p") }
  }
}

test "once the key is in the lock, nothing pauses the game, and the result comes as usual" {
  tab = first_dungeon()
  dock_in_the_pantry(tab)
  expect picture(tab) == "The key is in the lock" and not tab.is_visible(card)
  for key in ["p", "escape"] {
    tab.press(key)
    expect not tab.is_visible(card)
  }

  tab.click("Pause")
  expect not tab.is_visible(card)
  wait(2s)
  expect tab.is_visible("You opened The Pantry in 8.9 s.")
}
