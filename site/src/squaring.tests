// Squaring up, as a player meets it. The click is listened for in test/sound.mjs.
import random
import test_tabs { BrowserTab, css, wait }
import ./rules/dungeons
import ./rules/game { Game }
import ./rules/swimming { Helm }
import ./visitor {
  canvas, clock, dock_in_the_pantry, first_dungeon, color_in, coral, hold, is_key_drawn_as_in,
  phone, picture, tall_teeth, title_screen,
}

with test_tabs

const right = Helm { turn: :right }
const snap = Helm { squares_up: true }

// A frame is then two ticks.
fn pantry() -> (BrowserTab, Game) {
  tab = first_dungeon()
  tab.set_frame_rate(30)
  wait(200ms)
  (tab, Game(dungeons.all[0]))
}

// Lets an even number of ticks pass, on the page and in a game that does what the page should.
fn pass(edit model: Game, ticks: Int, helm: Helm = Helm {}) {
  wait(1s * ticks / 60)
  for tick in 0..ticks {
    _ = model.advance(Helm { ..helm, squares_up: helm.squares_up and tick == 0 })
  }
}

fn turn_and_drift(tab: BrowserTab, edit model: Game, ticks: Int = 10) {
  tab.key_down("right")
  pass(edit model, ticks, helm: right)
  tab.key_up("right")
  pass(edit model, 20)
}

fn degrees(game: Game) -> F64 { game.pose().angle.to_degrees() }

test "Space snaps a key at 32 degrees to east, and one at 64 to south, muted or not" {
  set_time_limit(120s)
  (tab, start) = pantry()
  var model = start
  (ticks, from, to) = each((10, 32.0, 0.0), (20, 64.0, 90.0))
  if each(false, true) { tab.press("m") }
  turn_and_drift(tab, edit model, ticks: ticks)
  expect degrees(model).is_near(from, 1.0) and is_key_drawn_as_in(tab, model)

  tab.press("space")
  expect is_key_drawn_as_in(tab, model)
  unsnapped = copy model
  pass(edit model, 2, helm: snap)
  expect not is_key_drawn_as_in(tab, unsnapped)
  expect degrees(model).is_near(to, 0.001) and is_key_drawn_as_in(tab, model)
}

test "holding Space snaps once while the key goes on turning, and the next press snaps again" {
  set_time_limit(120s)
  (tab, start) = pantry()
  var model = start
  tab.key_down("right")
  pass(edit model, 10, helm: right)
  tab.key_down("space")
  pass(edit model, 20, helm: Helm { ..right, squares_up: true })
  for _ in 0..5 {
    tab.key_repeat("space")
    pass(edit model, 20, helm: right)
    expect is_key_drawn_as_in(tab, model)
  }

  tab.key_up("space")
  tab.press("space")
  pass(edit model, 2, helm: Helm { ..right, squares_up: true })
  expect is_key_drawn_as_in(tab, model)
}

test "a held pointer goes on steering through a snap, even while Space is still down" {
  set_time_limit(120s)
  (tab, start) = pantry()
  var model = start

  // This is far to the south, so the key turns right for all of this test.
  tab.point_at(canvas, 208.0, 540.0)
  tab.pointer_down()
  pass(edit model, 12, helm: right)
  tab.key_down("space")
  pass(edit model, 16, helm: Helm { ..right, squares_up: true })
  expect degrees(model) > 30.0 and is_key_drawn_as_in(tab, model)
}

test "Space presses Carry on without a snap, and a press just before a pause is forgotten" {
  set_time_limit(120s)
  (tab, start) = pantry()
  var model = start
  turn_and_drift(tab, edit model)
  for key in each<List<Text>>(["p", "space"], ["space", "p", "p"], ["space", "p", "space"]) {
    tab.press(key)
  }

  pass(edit model, 6)
  expect clock(tab) == "0.6 s" and is_key_drawn_as_in(tab, model)
}

test "Space wakes the slime wherever the focus is, unless it's held from the last attempt" {
  set_time_limit(120s)
  tab = first_dungeon()
  tab.click("Wake the slime")
  tab.key_down("space")
  tab.press("r")
  tab.key_repeat("space")
  tab.key_up("space")
  wait(200ms)
  expect clock(tab) == "0.0 s" and tab.is_visible("Wake the slime")

  tab.focus(each("Wake the slime", "Mute", "All dungeons"))
  tab.press("space")
  wait(100ms)
  expect clock(tab) == "0.1 s" and tab.attribute("Mute", "aria-pressed") == "false"
}

test "during play Space presses no button of the top bar, and Enter does" {
  set_time_limit(120s)
  (tab, start) = pantry()
  var model = start
  turn_and_drift(tab, edit model)
  for button in ["All dungeons", "Mute", "Pause", "Restart"] { tab.press_in(button, "ctrl+space") }

  pass(edit model, 6)
  expect clock(tab) == "0.6 s" and is_key_drawn_as_in(tab, model)

  for button in ["All dungeons", "Mute", "Pause", "Restart"] { tab.press_in(button, "space") }

  pass(edit model, 6, helm: snap)
  expect clock(tab) == "0.7 s" and is_key_drawn_as_in(tab, model)
  expect tab.attribute("Mute", "aria-pressed") == "false" and tab.is_focused("Restart")
  tab.press("enter")
  expect clock(tab) == "0.0 s" and tab.is_visible("Wake the slime")
}

test "Space that's held from play presses nothing on a card, and the next press does" {
  set_time_limit(120s)
  tab = first_dungeon()
  card = each("Click!", "Paused")
  if card == "Paused" { tab.press("space") } else { dock_in_the_pantry(tab) }
  tab.key_down("space")
  if card == "Paused" { tab.press("p") } else { wait(3s) }
  tab.key_repeat("space")
  tab.key_up("space")
  expect tab.is_visible(card)
  tab.press("space")
  expect not tab.is_visible(card)
}

test "the title and the pause card tell of Space, which presses Play without waking the slime" {
  tab = title_screen()
  expect tab.texts(css(".instructions > *"))[4..6] == ["Space", "Square up"]
  tab.press("space")
  wait(200ms)
  expect clock(tab) == "0.0 s" and tab.is_visible("Wake the slime")
  tab.press("space")
  tab.press("p")
  expect tab.texts(css("dialog .instructions > *"))[4..6] == ["Space", "Square up"]
}

test "in The Pantry, Space answers Too slanted by opening the lock at once" {
  set_time_limit(120s)
  tab = first_dungeon()
  tab.click("Wake the slime")
  wait(8s)
  tab.set_frame_rate(30)
  wait(1s / 3)
  hold(tab, "left", 2s / 3)
  tab.key_down("up")
  wait(500ms)
  expect tab.is_visible("Too slanted. Straighten up.")
  tab.press("space")
  wait(1s / 30)
  expect picture(tab) == "The key is in the lock"
}

type Step = space | space_twice | pause_and_resume | leave_tab | start_over

// The key is always turning, so a snap that's extra, missing or late leaves it at another angle.
test "in any run of presses, pauses and restarts, only a press that's followed by a tick snaps" {
  set_time_limit(120s)
  (tab, start) = pantry()
  var model = copy start, dice = random.new(each(0..4))
  tab.key_down("right")
  for _ in 0..8 {
    pass(edit model, 8, helm: right)
    var squares_up = false
    for _ in 0..3 {
      step = Step.all[dice.below(Step.all.size)]
      squares_up = step is :space | :space_twice
      match step {
        :space => tab.press("space")
        :space_twice => for _ in 0..2 { tab.press("space") }
        :pause_and_resume => for key in ["p", "space"] { tab.press(key) }
        :leave_tab => {
          tab.hide()
          tab.show()
          tab.press("p")
          tab.key_up("right")
          tab.key_down("right")
        }
        :start_over => {
          for key in ["r", "space"] { tab.press(key) }

          model = copy start
        }
      }
    }

    pass(edit model, 4, helm: Helm { ..right, squares_up })
    expect is_key_drawn_as_in(tab, model)
  }
}

test "with a finger on Paddle, another squares the key up once, and it goes on paddling" {
  set_time_limit(120s)
  tab = phone()
  tab.set_reduced_motion(true)
  tab.set_frame_rate(30)
  tab.tap("Play")
  wait(200ms)
  var model = Game(dungeons.all[0])
  tab.finger_down("Turn right", 20.0, 20.0)
  pass(edit model, 10, helm: right)
  tab.finger_up()
  pass(edit model, 20)

  tab.finger_down("Paddle", 20.0, 20.0)
  tab.finger_down("Square up", 20.0, 20.0, finger: 2)
  pass(edit model, 6, helm: Helm { stroke: :forward, squares_up: true })

  // The key has turned again by the time that the finger lifts, so a second snap would show.
  tab.finger_down("Turn right", 20.0, 20.0, finger: 3)
  pass(edit model, 10, helm: Helm { ..right, stroke: :forward })
  for finger in [2, 3] { tab.finger_up(finger: finger) }

  pass(edit model, 2, helm: Helm { stroke: :forward })

  // At this size the camera shows the whole dungeon, once it has settled.
  tab.press("p")
  tab.resize(1184, 720)
  tab.set_frame_rate(10)
  wait(3s)
  expect tall_teeth(model).all(point => color_in(tab, model, point) == coral)
  expect tab.count(css(".pads .held")) == 1
}

test "the Square up pad wakes the slime" {
  tab = phone()
  tab.tap("Play")
  tab.tap("Square up")
  wait(500ms)
  expect clock(tab) == "0.5 s" and picture(tab) == "The slime is heading for the cheese"
}
