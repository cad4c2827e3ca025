import random
import test_tabs { BrowserTab, css, wait }
import ./rules/helpers { run }
import ./visitor { clock, first_dungeon, is_key_drawn_as_in, phone, picture }

with test_tabs

test "a key that's pressed during a pause doesn't end it, and steers once play resumes" {
  tab = first_dungeon()
  tab.click("Wake the slime")
  wait(100ms)
  tab.press("p")
  tab.key_down("up")
  wait(2s)
  expect tab.is_visible("Paused") and clock(tab) == "0.1 s"
  tab.press("p")
  wait(1200ms)
  expect clock(tab) == "1.3 s" and picture(tab) == "The slime is flinching"
}

test "a key that's held through a pause still steers, unless it's let go meanwhile" {
  (is_let_go, doing) = each((false, "flinching"), (true, "heading for the cheese"))
  tab = first_dungeon()
  tab.key_down("up")
  wait(100ms)
  tab.press("p")
  if is_let_go { tab.key_up("up") }
  tab.press("p")
  wait(1100ms)
  expect clock(tab) == "1.2 s" and picture(tab) == "The slime is {doing}"
}

test "leaving the tab lets go of a key, even if the game was paused already" {
  tab = first_dungeon()
  tab.key_down("up")
  wait(100ms)
  if each(false, true) { tab.press("p") }
  tab.hide()
  tab.show()
  tab.click("Carry on")
  wait(1100ms)
  expect clock(tab) == "1.2 s" and picture(tab) == "The slime is heading for the cheese"
}

test "a pad that's held through a pause still steers, unless its finger goes meanwhile" {
  tab = phone()
  tab.tap("Play")
  tab.finger_down("Paddle", 20.0, 20.0)
  tab.press("p")
  finger = each("stays", "lifts", "is canceled")
  if finger == "lifts" { tab.finger_up() }
  if finger == "is canceled" { tab.cancel_touch() }
  tab.press("p")
  wait(1200ms)
  expect (picture(tab) == "The slime is flinching") == (finger == "stays")
}

test "a pad that's let go on the title screen isn't held in the next dungeon" {
  tab = phone()
  tab.tap("Play")
  tab.finger_down("Paddle", 20.0, 20.0)
  expect tab.count(css(".pads .held")) == 1
  tab.press_in("All dungeons", "enter")
  tab.finger_up()
  tab.tap("Play")
  expect tab.count(css(".pads .held")) == 0
}

// W is here so that two keys can hold the same control.
type Key = left | right | up | down | w
type Step = pause | resume | leave_tab | start_over | visit_title

// `counted` has the keys that are down, and were pressed since the player last left the window.
data Hands { down: Set<Key> = Set(), counted: Set<Key> = Set() }

fn Hands.toggle_a_key(edit self, tab: BrowserTab, edit dice: random.Rng) {
  key = Key.all[dice.below(Key.all.size)]
  if @down.has(key) {
    tab.key_up(key.name)
    @down.swap_remove(key)
    @counted.swap_remove(key)
  } else {
    tab.key_down(key.name)
    @down.add(key)
    @counted.add(key)
  }
}

fn Hands.helm(self) -> Helm {
  (left, right) = (@counted.has(:left), @counted.has(:right))
  (ahead, astern) = (@counted.has(:up) or @counted.has(:w), @counted.has(:down))
  Helm {
    turn: if left == right { :straight } else if left { :left } else { :right },
    stroke: if ahead == astern { :drift } else if ahead { :forward } else { :backward },
  }
}

fn be_paused(tab: BrowserTab) {
  if tab.is_visible("Wake the slime") { tab.click("Wake the slime") }
  if not tab.is_visible("Paused") { tab.click("Pause") }
}

// The steps take no time, so play always resumes at the dungeon's first tick.
test "whatever came before, nothing moves in a pause, and then exactly the keys that are held steer" {
  set_time_limit(120s)
  tab = first_dungeon()
  var hands = Hands {}, dice = random.new(each(0..16))
  for _ in 0..8 {
    match Step.all[dice.below(Step.all.size)] {
      :pause => be_paused(tab)
      :resume => if tab.is_visible("Paused") { tab.click("Carry on") }
      :leave_tab => {
        tab.hide()
        tab.show()
        hands.counted = Set()
      }
      :start_over => tab.press("r")
      :visit_title => {
        tab.click(if tab.is_visible("Paused") { "Dungeons" } else { "All dungeons" })
        hands.toggle_a_key(tab, edit dice)
        tab.click("Play")
      }
    }

    for _ in 0..dice.below(3) { hands.toggle_a_key(tab, edit dice) }
  }

  be_paused(tab)
  for _ in 0..dice.below(3) { hands.toggle_a_key(tab, edit dice) }

  wait(300ms)
  var model = Game(dungeons.all[0])
  expect tab.is_visible("Paused") and clock(tab) == "0.0 s" and is_key_drawn_as_in(tab, model)

  tab.press(["p", "escape", "enter"][dice.below(3)])
  wait(300ms)
  _ = run(edit model, hands.helm(), 18)

  // A key that's backing up has bubbles over its teeth, so it drifts until they've gone.
  for key in hands.down { tab.key_up(key.name) }

  wait(800ms)
  _ = run(edit model, Helm {}, 48)

  expect clock(tab) == "1.1 s" and is_key_drawn_as_in(tab, model)
}
