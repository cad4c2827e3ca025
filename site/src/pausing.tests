// What ends a pause, and what doesn't.
import test_tabs { BoundingBox, BrowserTab, css, wait }
import ./rules/dungeons
import ./rules/game { Game }
import ./rules/swimming { Helm }
import ./rules/vector { Vector }
import ./visitor {
  any_phone, click_at, clock, color_in, coral, first_dungeon, land, middle_of, tall_teeth,
  tap_with_second_finger,
}

with test_tabs

const card = css("dialog")

fn is_outside_card(tab: BrowserTab, pixel: Vector) -> Bool {
  not tab.bounding_box(card)
    .overlaps(BoundingBox { x: pixel.x, y: pixel.y, width: 1.0, height: 1.0 })
}

test "tapping the pads or the dungeon round the card leaves the pause, and the key, as they were" {
  set_time_limit(120s)
  tab = any_phone()
  tab.set_reduced_motion(true)
  tab.tap("Play")
  wait(200ms)
  var model = Game(dungeons.all[0])
  tab.finger_down("Turn right", 20.0, 20.0)
  wait(200ms)
  for _ in 0..12 { _ = model.advance(Helm { turn: :right }) }

  tab.finger_up()
  tab.finger_down("Paddle", 20.0, 20.0)
  pads = tab.bounding_boxes(css(".pads button")).map(box => middle_of(box))
  tap_with_second_finger(tab, "Pause")
  tab.finger_up()
  for pixel in (pads + [Vector { x: 5.0, y: 80.0 }]).filter(it => is_outside_card(tab, it)) {
    land(tab, pixel)
    tab.finger_up()
    wait(200ms)
    expect tab.is_visible("Paused") and clock(tab) == "0.2 s"
  }

  tab.tap("Carry on")
  expect tab.count(css(".pads .held")) == 0
  wait(200ms)
  for _ in 0..12 { _ = model.advance(Helm {}) }

  // At this size the camera shows the whole dungeon, once it has settled.
  tab.press("p")
  tab.resize(1184, 720)
  wait(3s)
  expect clock(tab) == "0.4 s" and tall_teeth(model).all(it => color_in(tab, model, it) == coral)
}

test "a click outside the card leaves it up" {
  tab = first_dungeon()
  tab.resize(1280, 760)
  tab.click("Wake the slime")
  tab.click("Pause")
  click_at(tab, Vector { x: 100.0, y: 400.0 })
  wait(200ms)
  expect tab.is_visible("Paused") and clock(tab) == "0.0 s"
}
