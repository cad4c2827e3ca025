// What starts a pause, what ends one, and what's held afterward.
import random
import test_tabs { BoundingBox, BrowserTab, css, role, wait }
import ./rules/dungeons
import ./rules/game { Game }
import ./rules/helpers { run }
import ./rules/swimming { Helm }
import ./rules/vector { Vector }
import ./visitor {
  any_phone, click_at, clock, color_in, coral, dock_in_the_pantry, enter, first_dungeon, hold,
  is_key_drawn_as_in, land, middle_of, phone, picture, tall_teeth, tap_with_second_finger,
  title_screen,
}

with test_tabs

test "a pause stops the clock, and forgets a key that was let go during it" {
  set_time_limit(120s)
  tab = first_dungeon()
  tab.key_down("up")
  wait(200ms)
  (pause, resume) = each(("p", "p"), ("escape", "escape"), ("p", "enter"))
  tab.press(pause)
  tab.key_up("up")
  wait(2s)
  expect tab.is_visible("Paused") and clock(tab) == "0.2 s"
  tab.press(resume)
  wait(1s)
  expect clock(tab) == "1.2 s" and picture(tab) == "The slime is heading for the cheese"
}

test "the pause card shows the teeth of every lock, and the keys work again after it" {
  tab = title_screen()
  enter(tab, "Three Doors")
  tab.click("Wake the slime")
  tab.click("Pause")
  expect tab.is_visible(role(:img, "Lock 1: tall, middle, middle, short"))
  expect tab.is_visible(role(:img, "Lock 3: tall, middle, short, middle"))
  heights =
    [1, 2, 3, 4].map(i => tab.attribute(css(".yours rect:nth-child({i})"), "height") else "")
  expect heights == ["14.5", "10.5", "7", "10.5"]

  tab.click("Carry on")
  hold(tab, "up", 1200ms)
  expect picture(tab) == "The slime is flinching"
}

test "leaving the tab pauses the game" {
  tab = first_dungeon()
  tab.click("Wake the slime")
  wait(500ms)
  tab.hide()
  wait(5s)
  tab.show()
  wait(1s)
  expect tab.is_visible("Paused") and clock(tab) == "0.5 s"
}

test "one Escape pauses while the Pause button's tooltip shows, and none closes the result" {
  set_time_limit(120s)
  tab = first_dungeon()
  tab.click("Wake the slime")
  tab.click("Pause")
  tab.press("enter")
  wait(1s)
  expect tab.is_visible(role(:tooltip))
  tab.press("escape")
  expect tab.is_visible("Paused")

  tab.click("Carry on")
  wait(27s)
  for _ in 0..3 {
    tab.press("escape")
    expect tab.is_visible("Glug.")
  }

  tab.press("r")
  expect clock(tab) == "0.0 s" and not tab.is_visible("Glug.")
}

test "wherever the pointer or the focus is, each press of Escape or P pauses or resumes, just once" {
  set_time_limit(120s)
  tab = first_dungeon()
  tab.click("Wake the slime")
  (key, is_hovering) = (each("escape", "p"), each(true, false))
  for button in ["All dungeons", "Restart", "Mute", "Pause"] {
    if is_hovering { tab.hover(button) } else { tab.focus(button) }
    for should_pause in [true, false] {
      wait(500ms)
      tab.key_down(key)
      expect tab.is_visible("Paused") == should_pause
      tab.key_repeat(key)
      tab.key_up(key)
      expect tab.is_visible("Paused") == should_pause
    }
  }
}

const card = css("dialog")

fn is_outside_card(tab: BrowserTab, pixel: Vector) -> Bool {
  not tab.bounding_box(card)
    .overlaps(BoundingBox { x: pixel.x, y: pixel.y, width: 1.0, height: 1.0 })
}

test "tapping the pads or the dungeon round the card leaves the pause, and the key, as they were" {
  set_time_limit(120s)
  tab = any_phone()
  tab.set_reduced_motion(true)
  tab.tap("Play")
  wait(200ms)
  var model = Game(dungeons.all[0])
  tab.finger_down("Turn right", 20.0, 20.0)
  wait(200ms)
  _ = run(edit model, Helm { turn: :right }, 12)

  tab.finger_up()
  tab.finger_down("Paddle", 20.0, 20.0)
  pads = tab.bounding_boxes(css(".pads button")).map(box => middle_of(box))
  tap_with_second_finger(tab, "Pause")
  tab.finger_up()
  for pixel in (pads + [Vector { x: 5.0, y: 80.0 }]).filter(it => is_outside_card(tab, it)) {
    land(tab, pixel)
    tab.finger_up()
    wait(200ms)
    expect tab.is_visible("Paused") and clock(tab) == "0.2 s"
  }

  tab.tap("Carry on")
  expect tab.count(css(".pads .held")) == 0
  wait(200ms)
  _ = run(edit model, Helm {}, 12)

  // At this size the camera shows the whole dungeon, once it has settled.
  tab.press("p")
  tab.resize(1184, 720)
  wait(3s)
  expect clock(tab) == "0.4 s" and tall_teeth(model).all(it => color_in(tab, model, it) == coral)
}

test "a click outside the card leaves it up" {
  tab = first_dungeon()
  tab.resize(1280, 760)
  tab.click("Wake the slime")
  tab.click("Pause")
  click_at(tab, Vector { x: 100.0, y: 400.0 })
  wait(200ms)
  expect tab.is_visible("Paused") and clock(tab) == "0.0 s"
}

test "no tap or click anywhere outside the card ends a pause, beside a thumb or not" {
  set_time_limit(120s)
  tab = any_phone()
  tab.tap("Play")
  tab.press("space")
  buttons = tab.bounding_boxes(css("button")).map(box => middle_of(box))
  tab.press("p")
  (window, box) = (tab.bounding_box(css("main")), tab.bounding_box(card))
  across = [2.0, box.x - 3.0, window.width / 2.0, box.x + box.width + 3.0]
  down = [2.0, box.y - 3.0, window.height / 2.0, box.y + box.height + 3.0]
  pixels = buttons + across.flat_map(x => down.map(y => Vector { x, y }))
  for i, pixel in pixels.filter(it => is_outside_card(tab, it)) {
    click_at(tab, pixel)
    land(tab, pixel)
    if i % 2 == 0 { land(tab, Vector { x: 4.0, y: 100.0 }, finger: 2) }
    tab.finger_up()
    if i % 2 == 0 { tab.finger_up(finger: 2) }
    expect tab.is_visible("Paused")
  }
}

// The fingers lift so soon that a browser would take them for taps.
test "lifting a finger that was down before the card came up presses nothing, wherever it is" {
  set_time_limit(120s)
  (tab, has_thumb) = (phone(size: each((390, 760), (760, 390))), each(false, true))
  tab.tap("Play")
  tab.press("space")
  bar = tab.bounding_boxes(css(".bar button"))
  tab.press("p")
  paused = tab.screen()
  for box in tab.bounding_boxes(css("dialog :is(button, input)")) + bar {
    // It lands during play, or on the card of an earlier pause.
    for presses_before in [1, 0] {
      for _ in 0..presses_before { tab.press("p") }
      if has_thumb { land(tab, Vector { x: 4.0, y: 100.0 }, finger: 2) }
      land(tab, middle_of(box))
      for _ in presses_before..2 { tab.press("p") }

      tab.finger_up()
      if has_thumb { tab.finger_up(finger: 2) }
      expect tab.screen() == paused
    }
  }
}

test "off the card's buttons only P, Escape and R end a pause, and a phone's Back doesn't" {
  set_time_limit(120s)
  tab = first_dungeon()
  tab.click("Wake the slime")
  tab.press("p")

  // This is how a browser tells a card of Back.
  tab.fire_event(card, "cancel")
  expect tab.is_visible("Paused")

  endings = ["p", "escape", "shift+escape", "r"]
  others = [
    "up", "down", "left", "right", "w", "a", "s", "d", "m", "x", "tab", "backspace", "ctrl+p",
  ]
  for key in others[..] + endings {
    tab.press(key)
    expect tab.is_visible("Paused") == not endings.has(key)
    if not tab.is_visible("Paused") { tab.press("p") }
  }
}

test "once the key is in the lock, nothing pauses the game, and the result comes as usual" {
  tab = first_dungeon()
  dock_in_the_pantry(tab)
  expect picture(tab) == "The key is in the lock" and not tab.is_visible(card)
  for key in ["p", "escape"] {
    tab.press(key)
    expect not tab.is_visible(card)
  }

  tab.click("Pause")
  expect not tab.is_visible(card)
  wait(2s)
  expect tab.is_visible("You opened The Pantry in 8.9 s.")
}

test "a key that's pressed during a pause doesn't end it, and steers once play resumes" {
  tab = first_dungeon()
  tab.click("Wake the slime")
  wait(100ms)
  tab.press("p")
  tab.key_down("up")
  wait(2s)
  expect tab.is_visible("Paused") and clock(tab) == "0.1 s"
  tab.press("p")
  wait(1200ms)
  expect clock(tab) == "1.3 s" and picture(tab) == "The slime is flinching"
}

test "a key that's held through a pause still steers, unless it's let go meanwhile" {
  (is_let_go, doing) = each((false, "flinching"), (true, "heading for the cheese"))
  tab = first_dungeon()
  tab.key_down("up")
  wait(100ms)
  tab.press("p")
  if is_let_go { tab.key_up("up") }
  tab.press("p")
  wait(1100ms)
  expect clock(tab) == "1.2 s" and picture(tab) == "The slime is {doing}"
}

test "leaving the tab lets go of a key, even if the game was paused already" {
  tab = first_dungeon()
  tab.key_down("up")
  wait(100ms)
  if each(false, true) { tab.press("p") }
  tab.hide()
  tab.show()
  tab.click("Carry on")
  wait(1100ms)
  expect clock(tab) == "1.2 s" and picture(tab) == "The slime is heading for the cheese"
}

test "a pad that's held through a pause still steers, unless its finger goes meanwhile" {
  tab = phone()
  tab.tap("Play")
  tab.finger_down("Paddle", 20.0, 20.0)
  tab.press("p")
  finger = each("stays", "lifts", "is canceled")
  if finger == "lifts" { tab.finger_up() }
  if finger == "is canceled" { tab.cancel_touch() }
  tab.press("p")
  wait(1200ms)
  expect (picture(tab) == "The slime is flinching") == (finger == "stays")
}

// W is here so that two keys can hold the same control.
type Key = left | right | up | down | w
type Step = pause | resume | leave_tab | start_over | visit_title

// `counted` has the keys that are down, and were pressed since the player last left the window.
data Hands { down: Set<Key> = Set(), counted: Set<Key> = Set() }

fn Hands.toggle_a_key(edit self, tab: BrowserTab, edit dice: random.Rng) {
  key = Key.all[dice.below(Key.all.size)]
  if @down.has(key) {
    tab.key_up(key.name)
    @down.swap_remove(key)
    @counted.swap_remove(key)
  } else {
    tab.key_down(key.name)
    @down.add(key)
    @counted.add(key)
  }
}

fn Hands.helm(self) -> Helm {
  (left, right) = (@counted.has(:left), @counted.has(:right))
  (ahead, astern) = (@counted.has(:up) or @counted.has(:w), @counted.has(:down))
  Helm {
    turn: if left == right { :straight } else if left { :left } else { :right },
    stroke: if ahead == astern { :drift } else if ahead { :forward } else { :backward },
  }
}

fn be_paused(tab: BrowserTab) {
  if tab.is_visible("Wake the slime") { tab.click("Wake the slime") }
  if not tab.is_visible("Paused") { tab.click("Pause") }
}

// The steps take no time, so play always resumes at the dungeon's first tick.
test "whatever came before, nothing moves in a pause, and then exactly the keys that are held steer" {
  set_time_limit(120s)
  tab = first_dungeon()
  var hands = Hands {}, dice = random.new(each(0..16))
  for _ in 0..8 {
    match Step.all[dice.below(Step.all.size)] {
      :pause => be_paused(tab)
      :resume => if tab.is_visible("Paused") { tab.click("Carry on") }
      :leave_tab => {
        tab.hide()
        tab.show()
        hands.counted = Set()
      }
      :start_over => tab.press("r")
      :visit_title => {
        tab.click(if tab.is_visible("Paused") { "Dungeons" } else { "All dungeons" })
        hands.toggle_a_key(tab, edit dice)
        tab.click("Play")
      }
    }

    for _ in 0..dice.below(3) { hands.toggle_a_key(tab, edit dice) }
  }

  be_paused(tab)
  for _ in 0..dice.below(3) { hands.toggle_a_key(tab, edit dice) }

  wait(300ms)
  var model = Game(dungeons.all[0])
  expect tab.is_visible("Paused") and clock(tab) == "0.0 s" and is_key_drawn_as_in(tab, model)

  tab.press(["p", "escape", "enter"][dice.below(3)])
  wait(300ms)
  _ = run(edit model, hands.helm(), 18)

  // A key that's backing up has bubbles over its teeth, so it drifts until they've gone.
  for key in hands.down { tab.key_up(key.name) }

  wait(800ms)
  _ = run(edit model, Helm {}, 48)

  expect clock(tab) == "1.1 s" and is_key_drawn_as_in(tab, model)
}
