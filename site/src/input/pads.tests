// Holding the pads, and where they are on the screen.
import test_tabs { css, wait }
import ../visitor { entrance, middle_of, phone, picture, show, tap_with_second_finger }

with test_tabs

test "on a phone everything fits, two pads can be held at once, and a canceled touch lets go" {
  tab = phone()
  expect not tab.overflows_horizontally(css("html"))
  tab.tap("Play")
  expect not tab.overflows_horizontally(css("html"))

  tab.finger_down("Paddle", 20.0, 20.0)
  wait(1200ms)
  expect picture(tab) == "The slime is flinching"
  tab.finger_down("Turn left", 20.0, 20.0, finger: 2)
  expect tab.count(css(".pads .held")) == 2
  tab.finger_up(finger: 2)
  expect tab.count(css(".pads .held")) == 1
  tab.cancel_touch()
  expect tab.count(css(".pads .held")) == 0
}

test "a pad that's let go on the title screen isn't held in the next dungeon" {
  tab = phone()
  tab.tap("Play")
  tab.finger_down("Paddle", 20.0, 20.0)
  expect tab.count(css(".pads .held")) == 1
  tab.press_in("All dungeons", "enter")
  tab.finger_up()
  tab.tap("Play")
  expect tab.count(css(".pads .held")) == 0
}

test "the pads answer beside a thumb that has slid about anywhere in a dungeon or on a card" {
  set_time_limit(120s)
  tab = phone(size: (667, 375))
  place = each(".bar h1", "canvas", ".hint > p", "dialog .instructions")
  show(tab, if place.starts_with("dialog") { :paused } else { :playing })
  tab.finger_down(css(place), 20.0, 10.0)
  tab.finger_move(css(place), 60.0, 15.0)
  tab.press("r")
  tap_with_second_finger(tab, "Square up")
  expect not tab.is_visible("Wake the slime")

  for ending in ["lifts", "lifts in a pause", "lifts on the title screen", "is canceled"] {
    tab.finger_down("Paddle", 20.0, 20.0, finger: 2)
    expect tab.count(css(".pads .held")) == 1
    if ending == "lifts in a pause" { tab.press("p") }
    if ending == "lifts on the title screen" { tab.press_in("All dungeons", "enter") }
    if ending == "is canceled" { tab.cancel_touch() } else { tab.finger_up(finger: 2) }
    show(tab, :playing)
    expect tab.count(css(".pads .held")) == 0
  }
}

test "on a phone, all five pads are in view, large enough, and clear of each other" {
  tab = phone()
  tab.tap("Play")
  for (width, height) in [(390, 760), (320, 640), (760, 390)] {
    tab.resize(width, height)
    pads =
      ["Turn left", "Turn right", "Square up", "Back up", "Paddle"].map(it => tab.bounding_box(it))
    for pad in pads {
      expect 0.0 <= pad.x and pad.x + pad.width <= F64(width)
      expect 0.0 <= pad.y and pad.y + pad.height <= F64(height)
      expect min(pad.width, pad.height) >= 44.0 and pads.count(it => it.overlaps(pad)) == 1
    }
  }
}

test "on any touch screen, each of a dungeon's buttons is in sight, and clear of the others" {
  set_time_limit(120s)
  tab = phone()
  tab.tap(entrance("The Locksmith's Floor"))
  for narrow in [320, 344, 360, 412, 768] {
    for (width, height) in [(narrow, narrow * 7 / 4), (narrow * 7 / 4, narrow)] {
      tab.resize(width, height)
      expect not tab.overflows_horizontally(css("html"))
      boxes = tab.bounding_boxes(css("button"))
      for box in boxes {
        expect 0.0 <= box.x and box.x + box.width <= F64(width)
        expect 0.0 <= box.y and box.y + box.height <= F64(height)
        expect boxes.count(other => other.overlaps(box)) == 1
      }

      expect tab.bounding_boxes(css(".pads button")).all(pad => min(pad.width, pad.height) >= 44.0)
    }
  }
}

test "on any touch screen and under any hint, the pads stay put as one of them wakes the slime" {
  set_time_limit(120s)
  tab = phone()
  tab.tap(entrance(each("Mind the Gap", "The Sewers")))
  for (width, height) in [(480, 320), (568, 320), (667, 375), (844, 390), (320, 480), (390, 760)] {
    tab.resize(width, height)
    tab.press("r")
    pads = tab.bounding_boxes(css(".pads button"))
    expect not pads.any(pad => pad.overlaps(tab.bounding_box("Wake the slime")))
    tab.tap("Paddle")
    expect not tab.is_visible("Wake the slime")

    // A pad that has just been pressed is a little smaller, about the same middle.
    for i, pad in tab.bounding_boxes(css(".pads button")) {
      expect middle_of(pad).distance_to(middle_of(pads[i])) < 0.01
      expect min(pad.width, pad.height) >= 44.0
    }
  }
}

test "on a sideways phone, Wake the slime is between the pads, or above them if there's no room" {
  (size, is_between) = each(((667, 375), true), ((568, 320), true), ((480, 320), false))
  tab = phone(size: size)
  tab.tap("Play")
  wake = tab.bounding_box("Wake the slime")
  (left, right) = (tab.bounding_box("Square up"), tab.bounding_box("Back up"))
  if is_between {
    expect left.x + left.width <= wake.x and wake.x + wake.width <= right.x
    expect wake.y > max(left.y, right.y)
  } else {
    expect wake.y + wake.height <= min(left.y, right.y)
  }
}
