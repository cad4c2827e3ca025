import test_tabs { BrowserTab, css, open_blank_tab, wait }
import ./rules/dungeons
import ./rules/game { Game }
import ./rules/pilot
import ./rules/scent { Scent }
import ./rules/swimming { Helm }
import ./visitor { dock_in_the_pantry, enter, first_dungeon, play_along, title_screen }

with test_tabs

fn saved_text(tab: BrowserTab) -> Text? { tab.stored(:local, "records") }

test "going down a drain saves nothing" {
  tab = first_dungeon()
  tab.click("Wake the slime")
  wait(28s)
  expect tab.is_visible("Glug.") and saved_text(tab) is none
}

test "a win keeps what another tab has saved since this one began" {
  tab = first_dungeon()
  tab.store(:local, "records", `{"by_name":{"The Winch":{"ticks":2000,"has_gem":true}}}`)
  dock_in_the_pantry(tab)
  tab.click("All dungeons")
  expect tab.texts(css(".best")) == ["8.9 s", "33.3 s"] and tab.is_visible("5 of 36 medals")
}

test "a saved time that's absurdly long doesn't take its dungeon off the title screen" {
  tab = title_screen()
  record = `{"ticks":9223372036854775807,"has_gem":true}`
  tab.store(:local, "records", `{"by_name":{"The Pantry":` + record + `}}`)
  tab.reload()
  expect tab.count(css(".dungeons button")) == 12
  expect tab.texts(css(".best")) == ["153722867280912930.1 s"]
}

fn herd_and_dock(game: Game, way: Scent) -> Helm {
  lock = game.locks[0]
  if game.heart().distance_to(lock.mouth) < 130.0 {
    pilot.dock(game, lock)
  } else {
    pilot.herd(game, way)
  }
}

test "a win in a later dungeon is saved under that dungeon's name, with its exact time" {
  set_time_limit(120s)
  tab = open_blank_tab()
  tab.set_frame_rate(20)
  tab.visit("/")
  enter(tab, "A Ticklish Matter")
  tab.click("Wake the slime")

  var game = Game(dungeons.all[1])
  lock = game.locks[0]
  way = Scent(game.floor, lock.mouth - lock.inward * 40.0)
  play_along(tab, edit game, 3, it => herd_and_dock(it, way), it => it.seconds() >= 60.0)
  expect game.fate is :unlocked(_)
  record = `{"ticks":` + "{game.ticks}" + `,"has_gem":` + "{game.gem is none}" + `}`
  expect saved_text(tab) == `{"by_name":{"A Ticklish Matter":` + record + `}}`
}

test "a win is saved, and doesn't spoil a better one from before" {
  tab = first_dungeon()
  tab.store(:local, "records", `{"by_name":{"The Pantry":{"ticks":450,"has_gem":true}}}`)
  dock_in_the_pantry(tab)
  wait(3s)
  expect tab.is_visible("Your best is 7.5 s.")
  expect tab.texts(css(".awards small")) == ["Done", "Done before", "Done"]
}

test "a win counts even if the player leaves before its card comes up" {
  tab = first_dungeon()
  dock_in_the_pantry(tab)
  tab.click("All dungeons")
  wait(3s)
  expect tab.texts(css(".best")) == ["8.9 s"] and not tab.is_visible("Click!")
}
