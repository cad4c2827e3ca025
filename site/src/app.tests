import test_tabs { becomes_true, css, role, wait }
import ./rules/dungeons
import ./rules/game { Game }
import ./rules/vector { Vector }
import ./visitor {
  canvas, clock, color_in, dock_in_the_pantry, enter, entrance, first_dungeon, hold, phone, picture,
  point_at_pantry_lock, title_screen,
}

with test_tabs

test "the slime sleeps until a control is touched, and then crawls toward the cheese" {
  (tab, pantry) = (first_dungeon(), Game(dungeons.all[0]))
  expect clock(tab) == "0.0 s" and color_in(tab, pantry, Vector { x: 168.0, y: 270.0 }).1 > 110
  expect picture(tab) == "The slime is asleep" and tab.is_disabled("Pause")
  tab.press("down")
  wait(4s)
  expect clock(tab) == "4.0 s" and picture(tab) == "The slime is heading for the cheese"
  expect color_in(tab, pantry, Vector { x: 168.0, y: 270.0 }).1 < 80
    and color_in(tab, pantry, Vector { x: 340.0, y: 270.0 }).1 > 110
}

test "paddling into the front of the slime sends it back" {
  (tab, pantry) = (first_dungeon(), Game(dungeons.all[0]))
  hold(tab, "w", 1200ms)
  expect picture(tab) == "The slime is flinching"
    and color_in(tab, pantry, Vector { x: 56.0, y: 216.0 }).1 > 110
}

test "docking opens the door, and leads on to the next dungeon" {
  tab = first_dungeon()
  dock_in_the_pantry(tab)
  wait(3s)
  expect tab.is_visible("Click!") and tab.is_visible("You opened The Pantry in 8.9 s.")
  expect tab.texts(css(".awards .earned span")) == ["Open the door", "Under 9 s"]
  tab.press("enter")
  expect tab.texts(css("h1")) == ["2A Ticklish Matter"] and clock(tab) == "0.0 s"
  expect tab.is_visible("Wake the slime")
}

test "a key that backs into the lock is told so" {
  tab = first_dungeon()
  tab.click("Wake the slime")
  wait(7700ms)
  hold(tab, "right", 500ms)
  hold(tab, "down", 500ms)
  expect tab.is_visible("That's the wrong end. Go in tip first.")
}

test "doing nothing ends in a warning, the drain and another try" {
  tab = first_dungeon()
  tab.click("Wake the slime")
  wait(21s)
  expect tab.is_visible("The drain! Poke the slime away.")
  wait(7s)
  expect tab.is_visible("Glug.")
  tab.click("Try again")
  expect clock(tab) == "0.0 s" and not tab.is_visible("Glug.")
}

test "R starts over, and a key that's still held doesn't wake the slime" {
  tab = first_dungeon()
  tab.key_down("left")
  wait(1s)
  tab.press("r")
  tab.key_repeat("left")
  wait(1s)
  expect clock(tab) == "0.0 s" and tab.is_visible("Wake the slime")
}

test "a win is saved, and doesn't spoil a better one from before" {
  tab = first_dungeon()
  tab.store(:local, "records", `{"by_name":{"The Pantry":{"ticks":450,"has_gem":true}}}`)
  dock_in_the_pantry(tab)
  wait(3s)
  expect tab.is_visible("Your best is 7.5 s.")
  expect tab.texts(css(".awards small")) == ["Done", "Done before", "Done"]
}

test "the title screen lists each dungeon's medals and time, and continues from the first that's left" {
  tab = title_screen()
  expect tab.is_visible("0 of 36 medals") and tab.count(css(".best")) == 0

  pantry = `"The Pantry":{"ticks":540,"has_gem":true}`
  doors = `"Three Doors":{"ticks":1079,"has_gem":false}`
  tab.store(:local, "records", `{"by_name":{` + "{pantry},{doors}" + `}}`)
  tab.reload()
  expect tab.is_visible("4 of 36 medals") and tab.texts(css(".best")) == ["9.0 s", "17.9 s"]
  expect tab.name_of(css("li:nth-child(1) .ribbon")) == "Medals: door, gem"
  expect tab.name_of(css("li:nth-child(4) .ribbon")) == "Medals: door, speed"
  expect tab.count(css(".ribbon .earned")) == 4

  tab.click("Continue")
  expect tab.texts(css("h1")) == ["2A Ticklish Matter"]
}

test "with the 24 medals from before the Kitchens, Continue opens dungeon 9" {
  names = [
    "The Pantry", "A Ticklish Matter", "Mind the Gap", "Three Doors", "The Winch",
    "The Locksmith's Floor", "The Sewers", "The Vault",
  ]
  records = names.map(name => `"` + name + `":{"ticks":480,"has_gem":true}`)
  tab = title_screen()
  tab.store(:local, "records", `{"by_name":{` + records.join(",") + `}}`)
  tab.reload()
  expect tab.is_visible("24 of 36 medals") and tab.count(css(".best", text: "8.0 s")) == 8

  // All twelve are in sight without scrolling.
  expect tab.bounding_boxes(css(".dungeons button")).count(it => it.y + it.height <= 720.0) == 12
  tab.click("Continue")
  expect tab.texts(css("h1")) == ["9The Larder"]
}

test "a win counts even if the player leaves before its card comes up" {
  tab = first_dungeon()
  dock_in_the_pantry(tab)
  tab.click("All dungeons")
  wait(3s)
  expect tab.texts(css(".best")) == ["8.9 s"] and not tab.is_visible("Click!")
}

test "a crosswise key jams the slime in a gap, and turning it lets the slime through" {
  tab = title_screen()
  enter(tab, "Mind the Gap")
  hold(tab, "right", 500ms)
  wait(8s)
  expect tab.is_visible("Jammed! Turn to slip through.")
  hold(tab, "right", 500ms)
  wait(1s)
  expect not tab.is_visible("Jammed! Turn to slip through.")
}

test "an anvil changes the key in the bar, and starting over changes it back" {
  tab = title_screen()
  enter(tab, "The Locksmith's Floor")
  tab.click("Wake the slime")
  wait(13s)
  expect tab.name_of(css(".yours svg")) == "Your teeth: short, tall, short, short"
  tab.click("Restart")
  expect tab.name_of(css(".yours svg")) == "Your teeth: short, short, short, short"
}

test "holding the pointer on the lock swims the key into it" {
  tab = first_dungeon()
  tab.click("Wake the slime")
  wait(8s)
  point_at_pantry_lock(tab)
  expect becomes_true(5s, () => picture(tab) == "The key is in the lock")
}

test "a pointer that has been lifted doesn't steer" {
  tab = first_dungeon()
  tab.point_at(canvas, 1000.0, 280.0)
  tab.pointer_down()
  tab.pointer_up()
  tab.point_at(canvas, 1010.0, 280.0)
  wait(2s)
  expect clock(tab) == "2.0 s" and picture(tab) == "The slime is heading for the cheese"
}

test "a finger that's held on the dungeon still steers after another has brushed it" {
  tab = phone()
  tab.tap("Play")
  tab.finger_down(canvas, 380.0, 270.0)
  tab.finger_down(canvas, 20.0, 400.0, finger: 2)
  tab.finger_up(finger: 2)
  wait(1200ms)
  expect picture(tab) == "The slime is flinching"
}

// The key faces east, so only a finger to the east makes it poke the slime this soon.
test "whichever of three fingers is left on the dungeon steers, toward where it has slid to" {
  set_time_limit(120s)
  tab = phone()
  tab.tap("Play")
  (first, second, kept) = each((1, 2, 3), (2, 1, 3), (1, 3, 2), (3, 1, 2), (2, 3, 1), (3, 2, 1))
  for finger in 1..=3 {
    tab.finger_down(canvas, 10.0, 100.0 * F64(finger), finger: finger)
  }

  tab.finger_move(canvas, 380.0, 270.0, finger: kept)
  for finger in [first, second] { tab.finger_up(finger: finger) }

  wait(1200ms)
  expect picture(tab) == "The slime is flinching"
}

test "M mutes the sound, which stays muted after a reload until it's switched back on" {
  tab = first_dungeon()
  tab.press("m")
  tab.reload()
  tab.click("Play")
  expect tab.attribute("Mute", "aria-pressed") == "true"

  tab.click("Wake the slime")
  tab.click("Pause")
  expect not tab.is_checked("Sound")
  tab.click("Sound")
  tab.click("Carry on")
  expect tab.attribute("Mute", "aria-pressed") == "false"
}

test "a key that passes the gem upright picks it up, and earns its medal" {
  tab = first_dungeon()
  hold(tab, "left", 500ms)
  wait(7500ms)
  point_at_pantry_lock(tab)
  expect becomes_true(6s, () => tab.is_visible("Click!"))
  expect tab.texts(css(".awards .earned span")).has("Fetch the gem")
}
