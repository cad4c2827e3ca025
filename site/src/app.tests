// Whole attempts, played through the page.
import test_tabs { becomes_true, css, wait }
import ./rules/dungeons
import ./rules/game { Game }
import ./rules/vector { Vector }
import ./visitor {
  clock, color_in, dock_in_the_pantry, enter, first_dungeon, hold, picture, point_at_pantry_lock,
  title_screen,
}

with test_tabs

test "the slime sleeps until a control is touched, and then crawls toward the cheese" {
  (tab, pantry) = (first_dungeon(), Game(dungeons.all[0]))
  expect clock(tab) == "0.0 s" and color_in(tab, pantry, Vector { x: 168.0, y: 270.0 }).1 > 110
  expect picture(tab) == "The slime is asleep" and tab.is_disabled("Pause")
  tab.press("down")
  wait(4s)
  expect clock(tab) == "4.0 s" and picture(tab) == "The slime is heading for the cheese"
  expect color_in(tab, pantry, Vector { x: 168.0, y: 270.0 }).1 < 80
    and color_in(tab, pantry, Vector { x: 340.0, y: 270.0 }).1 > 110
}

test "paddling into the front of the slime sends it back" {
  (tab, pantry) = (first_dungeon(), Game(dungeons.all[0]))
  hold(tab, "w", 1200ms)
  expect picture(tab) == "The slime is flinching"
    and color_in(tab, pantry, Vector { x: 56.0, y: 216.0 }).1 > 110
}

test "docking opens the door, and leads on to the next dungeon" {
  tab = first_dungeon()
  dock_in_the_pantry(tab)
  wait(3s)
  expect tab.is_visible("Click!") and tab.is_visible("You opened The Pantry in 8.9 s.")
  expect tab.texts(css(".awards .earned span")) == ["Open the door", "Under 9 s"]
  tab.press("enter")
  expect tab.texts(css("h1")) == ["2A Ticklish Matter"] and clock(tab) == "0.0 s"
  expect tab.is_visible("Wake the slime")
}

test "a key that backs into the lock is told so" {
  tab = first_dungeon()
  tab.click("Wake the slime")
  wait(7700ms)
  hold(tab, "right", 500ms)
  hold(tab, "down", 500ms)
  expect tab.is_visible("That's the wrong end. Go in tip first.")
}

test "doing nothing ends in a warning, the drain and another try" {
  tab = first_dungeon()
  tab.click("Wake the slime")
  wait(21s)
  expect tab.is_visible("The drain! Poke the slime away.")
  wait(7s)
  expect tab.is_visible("Glug.")
  tab.click("Try again")
  expect clock(tab) == "0.0 s" and not tab.is_visible("Glug.")
}

test "a crosswise key jams the slime in a gap, and turning it lets the slime through" {
  tab = title_screen()
  enter(tab, "Mind the Gap")
  hold(tab, "right", 500ms)
  wait(8s)
  expect tab.is_visible("Jammed! Turn to slip through.")
  hold(tab, "right", 500ms)
  wait(1s)
  expect not tab.is_visible("Jammed! Turn to slip through.")
}

test "an anvil changes the key in the bar, and starting over changes it back" {
  tab = title_screen()
  enter(tab, "The Locksmith's Floor")
  tab.click("Wake the slime")
  wait(13s)
  expect tab.name_of(css(".yours svg")) == "Your teeth: short, tall, short, short"
  tab.click("Restart")
  expect tab.name_of(css(".yours svg")) == "Your teeth: short, short, short, short"
}

test "a key that passes the gem upright picks it up, and earns its medal" {
  tab = first_dungeon()
  hold(tab, "left", 500ms)
  wait(7500ms)
  point_at_pantry_lock(tab)
  expect becomes_true(6s, () => tab.is_visible("Click!"))
  expect tab.texts(css(".awards .earned span")).has("Fetch the gem")
}

test "README.md's steps win The Pantry, for a player who's prompt or four seconds late" {
  set_time_limit(120s)
  tab = first_dungeon()
  tab.click("Wake the slime")
  wait(10s)
  expect clock(tab) == "10.0 s" and picture(tab) == "The slime is eating the cheese"
  (delay, turn) = each((0s, 400ms), (0s, 600ms), (4s, 500ms))
  wait(delay)
  hold(tab, "left", turn)
  wait(300ms)
  tab.press("space")
  wait(300ms)
  hold(tab, "up", 2s)
  expect becomes_true(2s, () => tab.has_text(css("main"), "You opened The Pantry"))
}
