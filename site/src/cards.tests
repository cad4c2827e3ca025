import test_tabs { css, wait }
import ./rules/game { Game }
import ./rules/pilot { through_the_kitchen, through_the_vault }
import ./visitor {
  clock, dock_in_the_pantry, enter, first_dungeon, picture, play_far, title_screen,
}

with test_tabs

test "winning The Vault leads on to the Kitchens" {
  set_time_limit(240s)
  tab = title_screen()
  enter(tab, "The Vault")
  var game = Game(dungeons.all[7])
  tab.click("Wake the slime")
  play_far(tab, edit game, it => through_the_vault(it), _ => false)
  wait(3s)
  expect tab.is_visible("Click!") and not tab.is_visible("Free at last!")
  tab.click("Next dungeon")
  expect tab.texts(css("h1")) == ["9The Larder"]
}

test "winning dungeon 12 is the end" {
  set_time_limit(240s)
  tab = title_screen()
  enter(tab, "The Great Kitchen")
  var game = Game(dungeons.all[11])
  tab.click("Wake the slime")
  play_far(tab, edit game, it => through_the_kitchen(it), _ => false)
  wait(3s)
  expect tab.is_visible("Free at last!") and not tab.is_visible("Next dungeon")
  expect tab.is_visible("You opened The Great Kitchen in {narration.clock(game.ticks)}.")
}

test "the result ignores Escape and P, and starts over at Back or Escape with Shift, Ctrl or Alt" {
  set_time_limit(120s)
  tab = first_dungeon()
  dock_in_the_pantry(tab)
  wait(2s)
  for key in ["escape", "p"] {
    tab.press(key)
    expect tab.is_visible("You opened The Pantry in 8.9 s.")
  }

  // The event is how a browser tells a card of a phone's Back.
  request = each("shift+escape", "ctrl+escape", "alt+escape", "Back")
  if request == "Back" { tab.fire_event(css("dialog"), "cancel") } else { tab.press(request) }
  wait(200ms)
  expect picture(tab) == "The slime is asleep" and clock(tab) == "0.0 s"
  expect not tab.is_visible(css("dialog"))

  tab.click("All dungeons")
  expect tab.texts(css(".dungeons li:first-child .best")) == ["8.9 s"]
}
